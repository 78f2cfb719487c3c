#!/bin/sh
# Runs the built program, $PROGRAM, on the log of a real suite, and then tries its orderings.
set -eu
example="$(dirname "$0")/../example"
export PYTHONDONTWRITEBYTECODE=1

python3 "$example/ci.py" > ci.log
"$PROGRAM" suspects ci.log --no-ending-fails > report
grep -E '\?  ' report | tr -s ' ' > orderings
diff - orderings <<END
 passes alone? test_query
 fails? test_disconnect test_query
 passes alone? test_receipt
 fails? test_euro_prices test_receipt
 passes again? test_euro_prices test_reset_currency test_receipt
END

while IFS='?' read -r question tests; do
  python3 "$example/worker.py" try w0 $tests | "$PROGRAM" lives - | tail -n 1 > last
  case $question in
    *passes*) grep -q '^  passed' last ;;
    *) grep -Eq '^  (failed|no ending)' last ;;
  esac
done < orderings

"$PROGRAM" confirm ci.log --test test_receipt --runner "python3 '$example/worker.py' try w0" > found
diff - found <<END
test_receipt alone: 0 failed, 3 passed
from $(sed -n '$s/  shortest failure after suspect 1: //p' report):
  confirmed: test_euro_prices test_receipt
  in full: 3 failed, 0 passed
  without test_euro_prices: 0 failed, 3 passed
END

# A link in a folder of logs is reported, and not followed.
mkdir logs
mv ci.log logs
ln -s ci.log logs/latest
"$PROGRAM" suspects logs --no-ending-fails 2> warnings | diff report -
grep -q 'logs/latest: skipped' warnings

# A report that couldn't be written isn't a success.
if [ -c /dev/full ]; then
  code=0
  "$PROGRAM" suspects logs/ci.log > /dev/full 2> warnings || code=$?
  [ "$code" = 3 ]
fi
