#!/bin/sh
# Builds the library, and runs the C++ programs that call it.
set -e

stet build --lib c particles.stet -o dist/c

compile() {
  c++ -std=c++20 -O2 -Wall -Werror -Idist/c "hosts/cpp/$1.cpp" dist/c/libparticles.a -pthread -o "dist/$1"
}

compile test
dist/test

# With room for everything the demo thins nothing. Without, it spares the fire that's in view, and
# the reserves of the comet and the hidden fire.
compile demo
test "$(dist/demo 20000 dist/roomy.ppm | grep -c ' 0 thinned')" = 5
dist/demo 2500 dist/tight.ppm > dist/tight.txt
grep -q '^campfire .* 0 thinned' dist/tight.txt
grep -q '^comet  *150 live' dist/tight.txt
grep -q '^fire behind  *50 live  *0 drawn .*(hidden)' dist/tight.txt

# README.md's example prints what it says there.
shown() { sed -n "/^\`\`\`$1\$/,/^\`\`\`\$/p" README.md | sed '1d;$d'; }
shown cpp > dist/game.cpp
c++ -std=c++20 -O2 -Idist/c -Ihosts/cpp dist/game.cpp dist/c/libparticles.a -pthread -o dist/game
dist/game > dist/game.txt
shown text | diff - dist/game.txt

# slow/load.sh runs these scenes at their full size.
compile load
dist/load 20000
