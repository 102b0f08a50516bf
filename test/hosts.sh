#!/bin/sh
# Builds the library, and runs the C++ programs that call it. It runs in the package's folder.
set -e

stet build --lib c cuelist.stet -o dist/c

compile() {
  c++ -std=c++20 -O2 -Wall -Wextra -Werror -Idist/c "hosts/cpp/$1.cpp" dist/c/libcuelist.a \
    -pthread -o "dist/$1"
}

compile tests
dist/tests
