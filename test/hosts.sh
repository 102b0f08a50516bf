#!/bin/sh
# Builds the library, and runs the C++ programs that call it. It runs in the package's folder.
set -e

stet build --lib c cuelist.stet -o dist/c

flags="-std=c++20 -O2 -Wall -Wextra -Werror -Idist/c"

# Takes a program's name, and then its sources and objects.
compile() {
  name=$1
  shift
  c++ $flags "$@" dist/c/libcuelist.a -pthread -o "dist/$name"
}

# The tests' files are compiled side by side, to keep this script quick.
objects="" compilers=""
for source in hosts/cpp/tests/*.cpp; do
  object="dist/test_$(basename "$source" .cpp).o"
  c++ $flags -c "$source" -o "$object" &
  objects="$objects $object" compilers="$compilers $!"
done
for compiler in $compilers; do wait "$compiler"; done

compile tests $objects
dist/tests

# Succeeds if the C++ on standard input compiles against the header.
compiles() {
  c++ -std=c++20 -fsyntax-only -Idist/c -include hosts/cpp/cuelist.hpp -x c++ -
}

# A cue's number is just what's written, however it's padded with zeros.
{
  echo "using namespace cuelist;"
  for whole in 0 1 7 10 12 777 1000 9223372036854775; do
    for padded in "$whole" "00$whole"; do
      for thousandths in 000 001 010 100 125 807; do
        echo "static_assert($padded.${thousandths}_cue == ${whole}LL * 1000 + (1$thousandths - 1000));"
      done
      echo "static_assert($padded.5_cue == $whole.50000_cue);"

      # C++ itself has no integer token that starts with 0 and has an 8 or a 9.
      case $padded in 0*[89]*) continue ;; esac
      echo "static_assert(${padded}_cue == $whole.000_cue);"
    done
  done
} | compiles

# A number that no cue can have mustn't turn into another cue's.
for number in 1.9996 0.0001 1e-4 9223372036854775.808 18446744073709552; do
  if echo "using namespace cuelist; CueNumber cue = ${number}_cue;" | compiles 2> /dev/null; then
    echo "${number}_cue was accepted" >&2
    exit 1
  fi
done

# cuelist_use_allocator is in the generated C, which needs the same macro as cuelist.hpp defines.
cc -O2 -DSTET_HIDES_NOTHING -c dist/c/cuelist_rt.c -o dist/cuelist_rt.o
compile leaks hosts/cpp/leaks.cpp dist/cuelist_rt.o
dist/leaks

compile rehearse hosts/cpp/rehearse.cpp
{
  dist/rehearse
  dist/rehearse 2 9.1
  dist/rehearse 3 2.5
  dist/rehearse 7 0 || echo "exit $?"
  dist/rehearse 2 soon || echo "exit $?"
  dist/rehearse 1.9996 0 || echo "exit $?"
} > dist/rehearse.txt 2>&1
diff - dist/rehearse.txt <<'END'
cue 1    manual     5 s
cue 2    manual     20 s
cue 2.1  follow-on  0 s
cue 2.2  follow-on  2 s
cue 3    manual     4 s
cue 4    manual     10 s
cue 5    manual     2 s
cue 6    manual     0 s
cue 6.1  follow-on  0 s
cue 5 needs 2.4 s to turn lamp 5 in the dark, from 0 s into cue 1
cue 6.1 needs 1.8 s to turn lamp 5 in the dark, which would end 0.8 s too late
cue 3 swivels lamp 4 while it's lit, 2.001 s in
cue 6.1 swivels lamp 5 while it's lit, 0 s in
in cue 2.2, running
lamp 1  19.9%  cue 2.2, changing
lamp 2  80.0%  cue 1
lamp 3  50.0%  cue 2.2, changing
lamp 4   0.0%
lamp 5   0.0%, prepared for cue 5
in cue 3, running
lamp 1   0.0%  cue 2.2
lamp 2  80.0%  cue 1
lamp 3   0.0%  cue 2.2
lamp 4  25.0%  cue 3, changing, SWIVELS WHILE LIT
lamp 5   0.0%, prepared for cue 5
there's no cue 7
exit 1
usage: rehearse [CUE SECONDS]
exit 2
usage: rehearse [CUE SECONDS]
exit 2
END

# Prints README.md's first block of code in this language.
readme_block() {
  awk -v fence="\`\`\`$1" '$0 == fence { inside = 1; next } inside && /^```/ { exit } inside' README.md
}

# README.md's example prints what it says, by its own commands. The library is built already.
top=$(mktemp -d)
trap 'rm -r "$top"' EXIT
ln -s "$PWD/dist" "$PWD/hosts" "$top"
readme_block cpp > "$top/example.cpp"
readme_block sh | grep -v '^stet release ' | (cd "$top" && sh -e) > dist/example.txt
readme_block text | diff - dist/example.txt

compile large_shows hosts/cpp/large_shows.cpp
dist/large_shows
