// Times ticks of large scenes, and checks that each stays within its budget.
// Usage: load [BUDGET]

#include <sys/resource.h>

#include <algorithm>
#include <chrono>
#include <cstdio>
#include <cstdlib>

#include "particles.hpp"

using namespace particles;

namespace {

constexpr Camera camera{.position = {0, 2, -20}, .near_distance = 10};

// A box that has about a quarter of the effects in it or near it.
constexpr ViewPlane box[] = {{{1, 0, 0}, 0},    {{-1, 0, 0}, 35}, {{0, 1, 0}, 50},
                             {{0, -1, 0}, 50}, {{0, 0, 1}, 0},   {{0, 0, -1}, 80}};
constexpr Camera boxed_in{.position = camera.position, .near_distance = camera.near_distance,
                          .planes = view_planes(box), .linger_us = 500'000};

constexpr SizeKey sizes[] = {{0, 0.1f}, {0.2f, 0.5f}, {1, 1}};
constexpr ColorKey colors[] = {{0, {1, 1, 1, 0}}, {0.1f, {1, 0.6f, 0.2f, 1}}, {1, {0, 0, 0, 0}}};

// Its particles live for a second on average, so `rate` is also how many it wants.
Emitter stream(double rate) {
  return {.rate = rate, .min_life_us = 500'000, .max_life_us = 1'500'000, .min_speed = 1,
          .max_speed = 8, .cone = 1, .acceleration = {0, -9.8f, 0}, .drag = 1,
          .sizes = curve(sizes), .colors = curve(colors)};
}

// Plays a design `effects` times for four seconds at 60 frames a second, and times the last two.
// An engine that steers takes 1% off the budget in each frame, and puts it back in every tenth.
template <typename Define>
void run(const char *name, uint32_t budget, int effects, Define define,
         const Camera &viewer = camera, bool steers = false) {
  Scene scene(budget);
  DesignId design = define(scene);
  for (int i = 0; i < effects; i++) {
    scene.play({.design = design, .position = {float(i * 37 % 101), 0, float(i * 53 % 211)},
                .direction = {0, 1, 0}, .priority = i % 3, .reserved = budget / effects / 4,
                .radius = {true, 8}});
  }

  std::vector<double> times;
  Totals totals{};
  for (int frame = 0; frame < 240; frame++) {
    auto start = std::chrono::steady_clock::now();
    if (steers) scene.set_budget(budget - budget / 100 * (frame % 10));
    totals = scene.tick(16'667, viewer);
    std::chrono::duration<double, std::milli> time = std::chrono::steady_clock::now() - start;
    if (frame >= 120) times.push_back(time.count());

    auto sprites = scene.sprites();
    if (totals.live > scene.budget() || sprites.size() != size_t(totals.drawn) ||
        (viewer.planes.size == 0 && totals.drawn != totals.live) ||
        !std::ranges::is_sorted(sprites, std::greater{}, &Sprite::distance)) {
      std::fprintf(stderr, "%s: a rule broke in frame %d\n", name, frame);
      std::exit(1);
    }
  }

  std::ranges::sort(times);
  std::printf("%-28s %9lld %9lld %11lld %8.2f %8.2f\n", name, (long long)totals.live,
              (long long)totals.drawn, (long long)(totals.skipped + totals.evicted + totals.dropped),
              times[times.size() / 2], times.back());
}

// Each new effect takes the whole budget from the last, which goes on playing with nothing.
void take_turns(uint32_t budget) {
  Scene scene(budget);
  Emitter flood = stream(1);
  flood.burst = budget;
  DesignId design = scene.define({flood});
  for (int turn = 0; turn < 100; turn++) {
    scene.play({.design = design, .direction = {0, 1, 0}, .priority = turn});
    scene.tick(16'667, camera);
  }
}

}  // namespace

int main(int argc, char **argv) {
  long budget = argc > 1 ? std::atol(argv[1]) : 100'000;
  if (budget < 1000 || budget > 10'000'000) {
    std::fputs("usage: load [BUDGET], where BUDGET is from 1000 to 10000000\n", stderr);
    return 2;
  }

  std::printf("%-28s %9s %9s %11s %8s %8s\n", "scene", "live", "drawn", "thinned", "ms", "worst");
  auto streams = [&](double rate) { return [=](Scene &s) { return s.define({stream(rate)}); }; };
  run("100 effects that fit", budget, 100, streams(budget * 0.98 / 100));
  run("100 effects, 10x over", budget, 100, streams(budget * 10.0 / 100));
  run("the same, cut in each frame", budget, 100, streams(budget * 10.0 / 100), camera, true);
  run("100 effects, mostly unseen", budget, 100, streams(budget * 2.0 / 100), boxed_in);
  run("10,000 effects, 10x over", budget, 10'000, streams(budget * 10.0 / 10'000));
  run("1,000 effects, 1M/s each", budget, 1000, streams(1e6));
  run("trails and children", budget, 100, [&](Scene &scene) {
    Emitter sparks = stream(0), rocket = stream(budget / 2000.0);
    sparks.burst = 50;
    rocket.on_death = {true, scene.define({sparks})};
    rocket.trail = {true, scene.define({stream(50)})};
    return scene.define({rocket});
  });
  run("with a life of 1 ms", budget, 100, [&](Scene &scene) {
    Emitter flicker = stream(100);
    flicker.min_life_us = flicker.max_life_us = particles_min_life_us;
    return scene.define({stream(budget * 10.0 / 100), flicker});
  });
  run("children that pile up", budget, 100, [&](Scene &scene) {
    Emitter ember = stream(0), sparks = stream(budget * 5.0 / 100);
    ember.burst = 1;
    ember.delay_us = 60'000'000;
    sparks.min_life_us = sparks.max_life_us = 100'000;
    sparks.on_death = {true, scene.define({ember})};
    return scene.define({sparks});
  });
  take_turns(budget);

  rusage usage;
  getrusage(RUSAGE_SELF, &usage);
  std::printf("peak memory: %ld MB\n", usage.ru_maxrss / 1024);
}
