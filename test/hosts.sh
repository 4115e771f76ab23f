#!/bin/sh
# Builds the library for C, and runs the walker.
# It runs in the package's folder.
set -eu

work=$(mktemp -d)
trap 'rm -rf "$work"' EXIT

stet build pathskip.stet --lib c -o "$work/c"
build() {
  program=$1
  shift
  cc -O2 -Wall -Wextra -Werror -iquote "$work/c" "$@" "$work/c/libpathskip.a" -pthread \
    -o "$work/$program"
}

build syncwalk hosts/c/syncwalk.c

cd "$work"
mkdir hidden tree
touch tree/a

# The option goes before the one folder.
for arguments in '' --copy-lists 'hidden --copy-lists' '--copy-lists hidden hidden' '-x hidden'; do
  status=0
  ./syncwalk $arguments > report 2>&1 || status=$?
  test "$status" = 2
  echo 'syncwalk: usage: syncwalk [--copy-lists] FOLDER' | diff - report
done

# Expects a walk of a folder to end with status 1, and to print just the given message.
expect_stop() {
  status=0
  LC_ALL=C timeout 60 ./syncwalk "$1" > report 2>&1 || status=$?
  test "$status" = 1
  echo "syncwalk: $2" | diff - report
}

# Nothing is opened in a folder that's sealed from above. Root may enter any folder, so lost+found
# also has a list that would stop the walk.
mkdir -p web/node_modules web/lost+found web/tmp
touch web/node_modules/a.md web/tmp/a.md
echo '[' > web/node_modules/.syncignore
mkfifo web/lost+found/.syncignore
printf '%s\n' 'final: *' '!a.md' > web/tmp/.syncignore
printf '%s\n' 'final: node_modules/' 'final: /lost+found/' '!*.md' > web/.syncignore
chmod 000 web/lost+found
status=0
LC_ALL=C timeout 60 ./syncwalk web > report || status=$?
chmod 700 web/lost+found
test "$status" = 0
diff - report <<'END'
include .syncignore
exclude lost+found  (.syncignore:2: final: /lost+found/)
skip    lost+found  (.syncignore:2: final: /lost+found/)
exclude node_modules  (.syncignore:1: final: node_modules/)
skip    node_modules  (.syncignore:1: final: node_modules/)
include tmp
skip    tmp  (tmp/.syncignore:1: final: *)
END

# An ordinary exclusion doesn't spare a folder's list, even where no exception holds it open.
for last in '!*.md' ''; do
  printf '%s\n' 'node_modules/' 'final: /lost+found/' "$last" > web/.syncignore
  status=0
  timeout 60 ./syncwalk web > /dev/null 2> report || status=$?
  test "$status" = 1
  echo 'syncwalk: node_modules/.syncignore: line 1: a [ has no ] before the end of the name' |
    diff - report
done

# A broken list ends the walk before anything in its folder is included.
echo 'secret[' > tree/.syncignore
expect_stop tree '.syncignore: line 1: a [ has no ] before the end of the name'

# So does one that can't be read, or might never end.
for make in mkdir mkfifo 'ln -s /dev/urandom'; do
  rm -r tree/.syncignore
  $make tree/.syncignore
  expect_stop tree '.syncignore: not a regular file'
done

rm tree/.syncignore
ln -s .syncignore tree/.syncignore
expect_stop tree '.syncignore: Too many levels of symbolic links'
expect_stop missing 'missing: No such file or directory'

# A link to a list that has gone isn't the same as having no list.
ln -sf unmounted/list tree/.syncignore
expect_stop tree '.syncignore: No such file or directory'

# Whatever has a list's name, and however it's reached, the walker obeys it or stops. It never goes
# on without it.
write_list() { echo secret > "$1"; }
for make in write_list mkdir mkfifo 'ln -s /dev/null' 'ln -s gone' 'ln -s gone/list' \
  'ln -s secret/list' 'ln -s .syncignore'; do
  for folder in tree tree/inner; do
    for links in 0 1 2; do
      rm -r tree
      mkdir -p $folder
      touch $folder/secret
      name=.syncignore
      for link in $(seq $links); do
        ln -s link$link $folder/$name
        name=link$link
      done
      $make $folder/$name

      if [ "$make" = write_list ]; then wanted='status 0, exclude'; else wanted='status 1, '; fi
      status=0
      timeout 60 ./syncwalk tree > report 2> errors || status=$?
      found="status $status, $(sed -n 's/ .*secret.*//p' report)"
      if [ "$found" != "$wanted" ]; then
        echo "$make in $folder, behind $links links: $found" >&2
        exit 1
      fi
    done
  done
done

# A name can't add a line to the report.
rm -r tree
mkdir tree
echo '*.key' > tree/.syncignore
touch tree/secret.key "tree/$(printf 'a\ninclude secret.key\nb')"
./syncwalk tree > report
diff - report <<'END'
include .syncignore
include a\012include secret.key\012b
exclude secret.key  (.syncignore:1: *.key)
END

# Nor can any byte in a path, a cited line or an error reach a terminal as a control character.
expect_plain_lines() {
  lines=$(wc -l < report)
  controls=$(LC_ALL=C tr -cd '\000-\011\013-\037\177' < report | wc -c)
  if [ "$lines" != "$1" ] || [ "$controls" != 0 ]; then
    echo "byte $code: $lines lines for $1, with $controls other control characters" >&2
    exit 1
  fi
}

echo '[' > bad_list
for code in $(seq 255); do
  if [ "$code" = 47 ]; then continue; fi  # No name has a slash.
  name=$(printf "a\\$(printf %03o "$code")b")
  rm -r tree
  mkdir -p "tree/$name/$name"

  # This line has the byte in it, unless that's an LF, and closes the inner folder.
  printf '[a\\%s]*/' "${name#a}" | tr -d '\n' > "tree/$name/.syncignore"
  ./syncwalk tree > report
  expect_plain_lines 4

  for make in 'cp bad_list' mkfifo 'ln -s gone'; do
    rm "tree/$name/.syncignore"
    $make "tree/$name/.syncignore"
    if ./syncwalk tree > /dev/null 2> report; then exit 1; fi
    expect_plain_lines 1
  done
done
