#!/bin/sh
# Times the scenes in README.md's table, and checks that each stays within its budget.
set -e

stet build --lib c particles.stet -o dist/c
c++ -std=c++20 -O2 -Wall -Werror -Idist/c hosts/cpp/load.cpp dist/c/libparticles.a -pthread -o dist/load
dist/load "$@"
