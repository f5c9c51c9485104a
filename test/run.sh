#!/bin/sh
# Tests the output and exit codes of the built program, $PROGRAM. It runs in an empty folder.
set -eu

# Runs a command, saves what it prints in the files out and err, and checks its exit code.
expect_exit() {
  expected_code=$1
  shift
  code=0
  "$@" > out 2> err || code=$?
  if [ "$code" != "$expected_code" ]; then
    echo "$*: expected exit code $expected_code, but got $code: $(cat err)"
    exit 1
  fi
}

expect_text() {
  grep -qF -- "$2" "$1" || { echo "expected '$2' in $1, but got: $(cat "$1")"; exit 1; }
}

cat > history <<'END'
site     | Dale | 1700-1800
archive  | RO | Record Office
parish   | Ash | Upton
parish   | Évry
transfer | 1740-1745 | Ash -> Évry | Upton
register | Ash | baptisms 1700-1800 | RO | ASH/1
register | Évry | baptisms 1700-1800 | RO | EVR/1
END

umask 022
expect_exit 0 "$PROGRAM" history site
expect_text site/villages/upton.html '1740–1745'
expect_text site/villages/upton.html 'EVR/1'
expect_text site/parishes/évry.html 'Upton'

# A web server that runs as another user has to be able to read the pages.
test -z "$(find site ! -perm -004)"

# It still can after a rebuild under a stricter umask, and also if it reads by the folder's group.
umask 077
expect_exit 0 "$PROGRAM" history site
test -z "$(find site ! -perm -004 -o -type d ! -perm -005)"

if [ "$(id -u)" = 0 ]; then group=33; else group=$(id -G | awk '{ print $NF }'); fi
chgrp -R "$group" site
chmod 2750 site
expect_exit 0 "$PROGRAM" history site
test -n "$(find site -prune -perm 2750)"
test -z "$(find site ! -group "$group" -o ! -perm -040 -o -type d ! -perm -050)"
umask 022

expect_exit 0 "$PROGRAM" history site/
mkdir empty
expect_exit 0 "$PROGRAM" history empty

expect_exit 2 "$PROGRAM" history .
test -f history

# Files with the names that a build uses aren't ours, unless a build listed them.
mkdir handmade
echo mine > handmade/index.html
expect_exit 2 "$PROGRAM" history handmade
expect_text handmade/index.html mine

mkdir site/photos
echo mine > site/photos/font.jpg
expect_exit 2 "$PROGRAM" history site
expect_text site/photos/font.jpg mine
rm -r site/photos

# No build makes a link, so none is replaced.
ln -s site shortcut
expect_exit 2 "$PROGRAM" history shortcut
test -L shortcut
ln -sf ../history empty/style.css
expect_exit 2 "$PROGRAM" history empty
test -L empty/style.css

# The limits let a build work in the folder above the site's, and read through a link within it.
mkdir -p www/data
cp history www/data
ln -s data/history www/history
for site in www/site "$PWD/www/$(printf '%0255d' 0)"; do
  expect_exit 0 "$PROGRAM" www/history "$site"
  chmod 750 "$site"
  expect_exit 0 "$PROGRAM" www/history "$site"
  test -n "$(find "$site" -prune -perm 750)"
done
test "$(ls -A www | wc -l)" -eq 4

# They refuse a history behind a link that leads out of that folder.
ln -s ../history www/linked-file
ln -s .. www/linked-folder
echo edited > www/site/index.html
for linked in www/linked-file www/linked-folder/history; do
  expect_exit 2 "$PROGRAM" "$linked" www/site
  expect_text err "$linked: access is denied"
  expect_text www/site/index.html edited
done

# They also refuse a rebuild by way of a link in that folder, and the message says what to do.
ln -s data www/current
expect_exit 0 "$PROGRAM" history www/current/../behind
expect_exit 2 "$PROGRAM" history www/current/../behind
expect_text err 'give the real path'

# However links lie on the way to either operand, a rebuild works or asks for the real paths. It
# then leaves the old site, and the real paths work.
ln -s . www/same
ln -s "$PWD/www" www/absolute
ln -s www outside
for given in www/data www/current www/linked-folder outside/current; do
  for above in www www/current/.. www/same www/absolute www/linked-folder/www outside \
    outside/current/.. "$PWD/www/current/.."; do
    echo edited > www/site/index.html
    if ! "$PROGRAM" "$given/history" "$above/site" > out 2> err; then
      expect_exit 2 "$PROGRAM" "$given/history" "$above/site"
      expect_text err 'give the real path'
      expect_text www/site/index.html edited
      expect_exit 0 "$PROGRAM" "$(cd -P "$given" && pwd)/history" "$(cd -P "$above" && pwd)/site"
    fi
    cmp site/index.html www/site/index.html
  done
done

# A link elsewhere is followed, on a first build too. A file saved over the build's own is lost.
ln -s history linked-history
ln -s www linked-www
for operands in 'linked-history www/one' 'history linked-www/two'; do
  expect_exit 0 "$PROGRAM" $operands
  echo edited > "${operands#* }/style.css"
  expect_exit 0 "$PROGRAM" $operands
  cmp site/style.css "${operands#* }/style.css"
done

# This is what's left if a file arrives just before the swap, and the build is killed just after it.
mkdir -m 700 www/.parish-pages-of-site
cp -R www/site www/.parish-pages-of-site/spare
echo mine > www/.parish-pages-of-site/spare/notes.txt
expect_exit 0 "$PROGRAM" history www/site
expect_text err 'is kept as www/site.kept-1/notes.txt'
test "$(ls -A www/site.kept-1)" = notes.txt

echo 'merge | 1750 | Elm -> Ash' >> history
expect_exit 1 "$PROGRAM" history site
expect_text err 'history:8: no parish called Elm'

expect_exit 0 "$PROGRAM" --help
expect_text out usage
