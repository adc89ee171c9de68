#!/bin/bash
# Checks programs that make one of the package's calls forty times over. After an edit, each has to
# check in 5 seconds. An inline call that does much work is checked again wherever it's written.
set -eu

mkdir -p tmp
program=tmp/quick_check.stet
trap 'rm -f "$program"' EXIT

# Writes a program that has the line $2, $1 times, with a new number for each N. The numbers differ
# from run to run, so that stet hasn't checked it before.
write_program() {
  echo 'import prefetch { Options, Pager, Predictor, Region, Streams }'
  echo 'fn main() {'
  echo '  mapped = Region { first: 0, end: 1 << 40 }'
  echo '  var pager = Pager.new(Options { frames: 256 })'
  echo '  var predictor = Predictor.new(32), streams = Streams.new(32, streams: 2)'
  echo '  task = pager.add_task()'
  echo '  pager.map(task, mapped)'
  for i in $(seq "$1"); do echo "  ${2//N/$((i << 15 | RANDOM))}"; done
  echo '}'
} >"$program"

calls=(
  '_ = pager.touch(task, N, N)'
  'pager.advance(N)'
  '_ = pager.touch_watching(task, N, N, _ => {})'
  'pager.advance_watching(N, _ => {})'
  'pager.name_page(task, N)'
  'pager.map(task, Region { first: 0, end: N })'
  'pager.unmap(task, Region { first: 0, end: N })'
  '_ = pager.add_task(nearness: N)'
  '_ = (pager.report(), pager.task_report(task), pager.task_streams(task), N)'
  'predictor.fault(N, :absent, mapped)'
  '_ = predictor.next_guess(page => page != N)'
  'predictor.unmap(Region { first: 0, end: N })'
  '_ = (predictor.trend(), predictor.current_reach(), N)'
  'streams.fault(N, :absent, mapped)'
  '_ = streams.next_guess(page => page != N)'
  'streams.unmap(Region { first: 0, end: N })'
  '_ = (streams.summaries(), N)'
)

# A method that's added later has to be listed too.
for method in $(grep -ohP '^pub (inline |simd )?fn \K(Pager|Predictor|Streams)\.(?!new)\w+' *.stet); do
  [[ ${calls[*]} == *"${method,}("* ]] || { echo "$method isn't in the list of calls" >&2; exit 1; }
done

for call in "${calls[@]}"; do
  write_program 1 "$call"
  stet check "$program"
  write_program 40 "$call"
  timeout 5 stet check "$program" || { echo "40 of \`$call\` didn't check in 5 s" >&2; exit 1; }
done
