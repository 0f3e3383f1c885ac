#!/bin/sh
# Builds the library, and runs the C++ programs that call it.
set -e

stet build --lib c particles.stet -o dist/c

compile() {
  c++ -std=c++20 -O2 -Wall -Werror -Idist/c "hosts/cpp/$1.cpp" dist/c/libparticles.a -pthread -o "dist/$1"
}

compile test
dist/test

compile load
dist/load
