#!/bin/sh
# Tests the files and exit codes of the built program, $PROGRAM. It runs in an empty folder.
set -eu

expect_exit() {
  expected_code=$1
  shift
  code=0
  timeout 20 "$PROGRAM" "$@" > out 2> err || code=$?
  if [ "$code" != "$expected_code" ]; then
    echo "$*: expected exit code $expected_code, but got $code: $(cat err)"
    exit 1
  fi
}

printf 'sku,name,price\na,Pen,1\nb,Ink,2\n' > original.csv
printf 'sku,name,price\nb,Ink,2\na,Pen,5\n' > ours.csv
printf 'sku,name,price\na,Biro,1\nb,Ink,2\n' > theirs.csv
expect_exit 0 original.csv ours.csv theirs.csv -k sku -o merged.csv -c conflicts.csv
printf 'sku,name,price\na,Biro,5\nb,Ink,2\n' | diff - merged.csv

printf 'sku,name,price\na,Biro,6\nb,Ink,2\n' > theirs.csv
expect_exit 1 original.csv ours.csv theirs.csv -k sku -o merged.csv -c conflicts.csv
sed 's/,,$/,theirs,/' conflicts.csv > filled.csv
expect_exit 0 original.csv ours.csv theirs.csv -k sku -o merged.csv -c filled.csv
diff theirs.csv merged.csv

# A filled-in conflict file isn't replaced by the merged table, even through a link.
cp filled.csv filled.before
ln -s filled.csv answers.csv
expect_exit 2 original.csv ours.csv theirs.csv -k sku -o answers.csv -c conflicts.csv
cmp filled.csv filled.before

# Looking for answers doesn't read a device.
expect_exit 0 original.csv ours.csv theirs.csv -k sku -o /dev/null -c filled.csv

# The conflict file is read before it's written, so a pipe such as /dev/stdout would never end.
mkfifo pipe
expect_exit 2 original.csv ours.csv theirs.csv -k sku -o merged.csv -c pipe
grep -q "has to be a file" err

# A link doesn't hide that an output is one of the inputs.
cp ours.csv ours.before
ln -s ours.csv link.csv
expect_exit 2 original.csv ours.csv theirs.csv -k sku -o link.csv -c conflicts.csv
cmp ours.csv ours.before

# Nor does one hide that the list of changes is an input, or a filled-in conflict file.
for list in link.csv answers.csv; do
  expect_exit 2 original.csv ours.csv theirs.csv -k sku -o merged.csv -c none.csv --changes $list
done
cmp ours.csv ours.before
cmp filled.csv filled.before

# The list may go to a pipe.
"$PROGRAM" original.csv ours.csv original.csv -k sku -o merged.csv -c none.csv \
  --changes /dev/stdout | tr -d '"' > piped.csv
printf 'change,key,column,original,merged,by\nchanged,a,price,1,5,ours\n' | diff - piped.csv

expect_exit 0 --help
grep -q usage out
