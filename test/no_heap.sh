#!/bin/sh
# Has the compiler check that none of the package's own code allocates once a queue is made.
#
# The calls can't say `claim never allocates` themselves, since it counts every sleep and wake as an
# allocation. So this makes that claim of a copy, in which std/tasks is swapped for a stand-in.
set -eu

copy=$(mktemp -d)
trap 'rm -rf "$copy"' EXIT
for file in *.stet; do
  sed -e 's|^import tasks$|import ./tasks|' -e 's| uses tasks||' "$file" > "$copy/$file"
done
cp test/no_heap/tasks.stet "$copy"
cd "$copy"

cat > every_call.stet <<'END'
import ./boundedqueue { Queue }

locked port Numbers = Queue<Int>

fn make_every_call(edit buffer: [Int], timeout: Duration, slide: Int?) {
  claim never allocates

  _ = boundedqueue.push(Numbers, 7, timeout, slide)
  _ = boundedqueue.pop(Numbers, timeout, slide)
  _ = boundedqueue.push_batch(Numbers, buffer, timeout, slide)
  _ = boundedqueue.pop_batch(Numbers, edit buffer, timeout, slide)
  if not buffer.is_empty() { _ = boundedqueue.pop_some(Numbers, edit buffer, timeout, slide) }
  _ = (Numbers.size(), Numbers.capacity(), Numbers.is_closed(), Numbers.ledger())
  _ = Numbers.report_placed(buffer.size)
  _ = boundedqueue.wait_for_placement(Numbers, timeout)
  Numbers.sign_off()
  Numbers.close()
  _ = (Numbers.sign_off_slide(1), Numbers.close_slide(Numbers.current_slide()))
  _ = boundedqueue.reopen(Numbers, producers: 2)
  _ = Numbers.abort()
  _ = boundedqueue.reclaim(Numbers, edit buffer)
}

fn main() {
  var buffer = [0; 3]
  with Numbers = Queue<Int>.new(2, blank: 0) { make_every_call(edit buffer, 1s, 1) }
}
END

stet prove every_call.stet make_every_call

# To show that the check reaches a blocked call's sleep, it has to refuse one that allocates.
sed '/Notify/s|{ :woke }|{ if List.filled(@id, 0).is_empty() { :woke } else { :canceled } }|' \
  tasks.stet > tasks.new
mv tasks.new tasks.stet
stet prove every_call.stet make_every_call 2>&1 | grep may-allocate
