// Tests the built library, as a C++ engine would call it.

#include <sys/resource.h>

#include <algorithm>
#include <cmath>
#include <cstdio>
#include <cstdlib>

#include "particles.hpp"

using namespace particles;

#define CHECK(condition)                                                       \
  if (!(condition)) {                                                          \
    std::fprintf(stderr, "%s:%d: failed: %s\n", __FILE__, __LINE__, #condition); \
    std::exit(1);                                                              \
  }

namespace {

constexpr int64_t second = 1'000'000;
constexpr Camera camera{.position = {0, 0, 0}, .near_distance = 1};
constexpr Vector up{0, 1, 0};
constexpr SizeKey sizes[] = {{0, 1}, {1, 3}};
constexpr ColorKey colors[] = {{0, {1, 0.5f, 0.25f, 1}}};

Emitter spray(uint32_t burst, double rate) {
  return {.burst = burst, .rate = rate, .min_life_us = second, .max_life_us = second,
          .max_speed = 5, .cone = float(M_PI), .sizes = curve(sizes), .colors = curve(colors),
          .texture = 7};
}

template <typename Call>
std::string refusal(Call call) {
  try {
    call();
  } catch (const Refused &refused) {
    return refused.what();
  }
  return "";
}

long peak_megabytes() {
  rusage usage;
  getrusage(RUSAGE_SELF, &usage);
  return usage.ru_maxrss / 1024;
}

// Skips through a show in which each effect has the whole budget in turn. The budget's particles
// take under 1 MB, and all 300 effects' would take 190 MB.
void needs_no_more_memory_for_a_long_tick() {
  long before = peak_megabytes();
  Scene scene(10'000);
  for (int turn = 0; turn < 300; turn++) {
    Emitter flood = spray(10'000, 0);
    flood.delay_us = turn * second;
    scene.play({.design = scene.define({flood}), .direction = up});
  }
  CHECK(scene.tick(300 * second, camera).born == 300 * 10'000);
  CHECK(peak_megabytes() - before < 20);
}

// Each of 10,000 particles starts 200 emitters that wait. The 40,000 that may would take 5 MB, and
// all of them 250 MB. The deaths are in one effect or in many, and come all at once or in a stream.
void needs_little_memory_for_children_that_it_drops() {
  long before = peak_megabytes();
  for (int effects : {1, 100}) {
    for (bool at_once : {true, false}) {
      Scene scene(10'000);
      Emitter ember = spray(1, 0);
      ember.delay_us = 60 * second;
      Emitter sparks = at_once ? spray(10'000 / effects, 0) : spray(0, 10'000 / effects);
      sparks.on_death = {true, scene.define(std::vector(200, ember))};
      DesignId design = scene.define({sparks});
      for (int i = 0; i < effects; i++) {
        scene.play({.design = design, .direction = up, .priority = i});
      }
      CHECK(scene.tick(2 * second, camera).dropped == 200 * 10'000 - 40'000);
    }
  }
  CHECK(peak_megabytes() - before < 60);
}

// The same, but each emitter has two births to make or skip before it's dropped.
void needs_little_memory_for_the_births_of_children_that_it_drops() {
  long before = peak_megabytes();
  for (int effects : {1, 100}) {
    Scene scene(10'000);
    Emitter smoke = spray(1, 10), sparks = spray(10'000 / effects, 0);
    smoke.duration_us = {true, second};
    sparks.on_death = {true, scene.define(std::vector(200, smoke))};
    DesignId design = scene.define({sparks});
    for (int i = 0; i < effects; i++) scene.play({.design = design, .direction = up});
    scene.tick(second, camera);

    Totals totals = scene.tick(10'000, camera);
    CHECK(totals.live == 10'000 && totals.born + totals.skipped == 2 * 200 * 10'000);
    CHECK(totals.dropped == 200 * 10'000 - 40'000);
  }
  CHECK(peak_megabytes() - before < 60);
}

void needs_no_memory_for_a_budget_that_it_does_not_use() {
  long before = peak_megabytes();
  Scene scene(10);
  scene.play({.design = scene.define({spray(0, 100'000)}), .direction = up});
  for (int frame = 0; frame < 1000; frame++) {
    scene.set_budget(UINT32_MAX);
    CHECK(scene.budget() == UINT32_MAX && scene.tick(10'000, camera).live == 1000);
    scene.set_budget(0);
  }
  CHECK(peak_megabytes() - before < 10);
}

void fills_sprites_from_far_to_near() {
  Scene scene(1000);
  scene.play({.design = scene.define({spray(500, 0)}), .position = {0, 0, 4}, .direction = up});
  CHECK(scene.sprites().empty());
  scene.tick(second / 2, camera);

  auto sprites = scene.sprites();
  CHECK(sprites.size() == 500);
  CHECK(std::ranges::is_sorted(sprites, std::greater{}, &Sprite::distance));
  for (const Sprite &sprite : sprites) {
    auto [x, y, z] = sprite.position;
    CHECK(std::abs(std::hypot(x, y, z) - sprite.distance) < 1e-4f);
    CHECK(sprite.size == 2 && sprite.color.b == 0.25f && sprite.texture == 7);
  }
}

void keeps_the_budget_and_the_reserve() {
  Scene scene(100);
  DesignId burst = scene.define({spray(100, 0)});
  EffectId minor = scene.play({.design = burst, .direction = up, .reserved = 25});
  scene.tick(1000, camera);
  scene.play({.design = burst, .direction = up, .priority = 1});
  CHECK(scene.tick(1000, camera).live == 100);

  auto reports = scene.reports();
  CHECK(reports.size() == 2 && reports[0].effect.number == minor.number);
  CHECK(reports[0].live == 25 && reports[0].evicted == 75 && reports[1].skipped == 25);
}

void changes_the_budget_while_an_effect_plays() {
  Scene scene(500);
  scene.play({.design = scene.define({spray(0, 10'000)}), .direction = up});
  CHECK(scene.tick(100'000, camera).live == 500 && scene.budget() == 500);
  scene.set_budget(2000);
  CHECK(scene.budget() == 2000 && scene.tick(10'000, camera).live == 600);

  scene.set_budget(200);
  CHECK(scene.sprites().size() == 600 && scene.reports()[0].evicted == 0);
  CHECK(scene.tick(0, camera).evicted == 400 && scene.sprites().size() == 200);
}

void spends_the_budget_on_what_is_in_view() {
  Scene scene(1000);
  DesignId burst = scene.define({spray(800, 0)});
  scene.play({.design = burst, .position = {0, 0, 10}, .direction = up, .radius = {true, 2}});
  scene.play({.design = burst, .position = {0, 0, -10}, .direction = up, .priority = 5,
              .radius = {true, 2}});
  ViewPlane planes[] = {{.normal = {0, 0, 1e-45f}, .offset = 0}};
  Camera viewer{.near_distance = 1, .planes = view_planes(planes), .linger_us = second};
  CHECK(scene.tick(1000, viewer).drawn == 800 && scene.sprites().size() == 800);

  auto reports = scene.reports();
  CHECK(!reports[0].hidden && reports[0].live == 800 && reports[0].drawn == 800);
  CHECK(reports[1].hidden && reports[1].live == 200 && reports[1].drawn == 0);

  planes[0].normal.z = -1;
  CHECK(scene.tick(0, viewer).drawn == 200 && !scene.reports()[0].hidden);
}

void counts_the_same_at_any_frame_rate() {
  for (int frames : {1, 7, 300, 1440}) {
    Scene scene(1000);
    scene.play({.design = scene.define({spray(0, 33.3)}), .direction = up});
    int64_t born = 0;
    for (int frame = 0; frame < frames; frame++) {
      int64_t length = 10 * second * (frame + 1) / frames - 10 * second * frame / frames;
      born += scene.tick(length, camera).born;
    }
    CHECK(born == 333);
  }
}

void moves_and_stops_an_effect() {
  Scene scene(100);
  Emitter still = spray(0, 2);
  still.max_speed = 0;
  EffectId effect = scene.play({.design = scene.define({still}), .direction = up});
  CHECK(scene.move_to(effect, {8, 0, 0}));
  CHECK(refusal([&] { scene.move_to(effect, {NAN, 0, 0}); }) == "bad_position");
  scene.tick(second, camera);
  CHECK(scene.sprites()[0].position.x == 4);

  scene.stop(effect);
  CHECK(scene.is_playing(effect));
  scene.tick(second, camera);
  CHECK(!scene.is_playing(effect) && !scene.move_to(effect, {0, 0, 0}));
}

void copies_the_curves_that_it_is_lent() {
  Scene scene(1);
  std::vector<SizeKey> keys{{0, 9}};
  Emitter emitter = spray(1, 0);
  emitter.sizes = curve(keys);
  scene.play({.design = scene.define({emitter}), .direction = up});
  keys[0].size = 0;
  scene.tick(1000, camera);
  CHECK(scene.sprites()[0].size == 9);
}

void refuses_bad_input_and_carries_on() {
  Scene scene(10);
  CHECK(refusal([&] { scene.define({Emitter{}}); }) == "emitter 0: bad life");
  CHECK(refusal([&] { scene.define({spray(1, 0), spray(1, NAN)}); }) == "emitter 1: bad rate");
  CHECK(refusal([&] { scene.play({}); }) == "unknown_design");
  CHECK(refusal([&] { scene.tick(INT64_MAX, camera); }) == "bad_time");
  CHECK(refusal([&] { scene.tick(0, {}); }) == "bad_camera");
  std::vector<ViewPlane> seven(7, {.normal = up});
  Camera boxed_in{.near_distance = 1, .planes = view_planes(seven)};
  CHECK(refusal([&] { scene.tick(0, boxed_in); }) == "bad_camera");
  Cue inside_out{.design = scene.define({spray(1, 0)}), .direction = up, .radius = {true, -1}};
  CHECK(refusal([&] { scene.play(inside_out); }) == "bad_radius");
  scene.play({.design = scene.define({spray(3, 0)}), .direction = up});
  CHECK(scene.tick(1, camera).live == 3);
}

void counts_an_absurd_demand() {
  constexpr int64_t day = particles_max_time_us, million = 1'000'000;
  Scene scene(million);
  Emitter trail = spray(0, 1e6), parents = spray(million, 0);
  trail.min_life_us = trail.max_life_us = parents.min_life_us = parents.max_life_us = day;
  parents.trail = {true, scene.define({trail})};
  scene.play({.design = scene.define({parents}), .direction = up});
  Totals totals = scene.tick(day, camera);
  CHECK(totals.live == million && totals.born + totals.skipped == million + million * day);
}

}  // namespace

int main() {
  // These four are first, since a higher peak would hide their own.
  needs_no_memory_for_a_budget_that_it_does_not_use();
  needs_no_more_memory_for_a_long_tick();
  needs_little_memory_for_children_that_it_drops();
  needs_little_memory_for_the_births_of_children_that_it_drops();
  fills_sprites_from_far_to_near();
  keeps_the_budget_and_the_reserve();
  changes_the_budget_while_an_effect_plays();
  spends_the_budget_on_what_is_in_view();
  counts_the_same_at_any_frame_rate();
  moves_and_stops_an_effect();
  copies_the_curves_that_it_is_lent();
  refuses_bad_input_and_carries_on();
  counts_an_absurd_demand();
  std::puts("passed");
}
