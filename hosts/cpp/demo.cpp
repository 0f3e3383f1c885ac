// A tiny engine. It plays a campfire, a comet and fireworks for six seconds, with a second fire
// behind the camera. It prints what was thinned, and draws the last frame.
// Usage: demo BUDGET PICTURE.ppm

#include <algorithm>
#include <cmath>
#include <cstdio>
#include <cstdlib>
#include <fstream>

#include "particles.hpp"

using namespace particles;

namespace {

constexpr int64_t ms = 1000;
constexpr float everywhere = float(M_PI);
constexpr Vector up{0, 1, 0}, gravity{0, -9.8f, 0};

// The camera looks along z, and the horizon is low in its picture. These four are in pixels.
constexpr int width = 960, height = 540;
constexpr float focal_length = 500, horizon = height * 0.78f;
constexpr Vector eye{0, 2, 0};

constexpr ViewPlane through_eye(Vector normal) {
  return {normal, -(normal.x * eye.x + normal.y * eye.y + normal.z * eye.z)};
}

// The picture's left, right, top and bottom edges, and a near plane. Each normal points inward.
constexpr ViewPlane planes[] = {
    through_eye({focal_length, 0, width / 2}), through_eye({-focal_length, 0, width / 2}),
    through_eye({0, -focal_length, horizon}), through_eye({0, focal_length, height - horizon}),
    {{0, 0, 1}, -(eye.z + 1)}};
constexpr Camera camera{.position = eye, .near_distance = 10, .planes = view_planes(planes),
                        .linger_us = 1000 * ms};

// This engine's textures. A glow adds light, and smoke covers what's behind it.
enum Texture : uint32_t { glow, smoke };

DesignId define_campfire(Scene &scene) {
  const SizeKey flame_size[] = {{0, 0.2f}, {0.3f, 0.35f}, {1, 0.08f}};
  const ColorKey flame_color[] = {{0, {1, 0.7f, 0.3f, 0.1f}}, {1, {1, 0.1f, 0, 0}}};
  const SizeKey smoke_size[] = {{0, 0.2f}, {1, 1.2f}};
  const ColorKey smoke_color[] = {
      {0.1f, {0.3f, 0.2f, 0.1f, 0}}, {0.3f, {0.2f, 0.18f, 0.18f, 0.1f}}, {1, {0.1f, 0.1f, 0.1f, 0}}};
  const SizeKey spark_size[] = {{0, 0.04f}};
  const ColorKey spark_color[] = {{0, {4, 2, 0.5f, 1}}, {1, {2, 0.3f, 0, 0}}};
  return scene.define({
      {.rate = 300, .min_life_us = 500 * ms, .max_life_us = 1000 * ms, .max_speed = 1.8f,
       .cone = 1.3f, .acceleration = {0, 6, 0}, .drag = 2, .sizes = curve(flame_size),
       .colors = curve(flame_color)},
      {.rate = 60, .min_life_us = 3000 * ms, .max_life_us = 5000 * ms, .min_speed = 1,
       .max_speed = 2, .cone = 0.5f, .acceleration = {-0.3f, 1, 0}, .drag = 0.7f,
       .sizes = curve(smoke_size), .colors = curve(smoke_color), .texture = smoke},
      {.rate = 40, .min_life_us = 800 * ms, .max_life_us = 2000 * ms, .min_speed = 2,
       .max_speed = 5, .cone = 0.6f, .acceleration = {-0.5f, 0, 0}, .drag = 1,
       .sizes = curve(spark_size), .colors = curve(spark_color)},
  });
}

DesignId define_trail(Scene &scene, double rate, float size, float speed, Color color) {
  const SizeKey sizes[] = {{0, size}, {1, size / 3}};
  const ColorKey colors[] = {{0, color}, {1, {color.r, color.g, color.b, 0}}};
  return scene.define({{.rate = rate, .min_life_us = 400 * ms, .max_life_us = 900 * ms,
                        .max_speed = speed, .cone = everywhere, .sizes = curve(sizes),
                        .colors = curve(colors)}});
}

// Rockets leave trails and die in a burst of stars, which leave trails of their own.
DesignId define_fireworks(Scene &scene, Color color, int64_t delay) {
  const SizeKey sizes[] = {{0, 0.35f}};
  const ColorKey colors[] = {{0.6f, {2, 2, 2, 1}}, {1, {color.r, color.g, color.b, 0}}};
  DesignId stars = scene.define(
      {{.burst = 90, .min_life_us = 1200 * ms, .max_life_us = 1700 * ms, .min_speed = 15,
        .max_speed = 18, .cone = everywhere, .acceleration = {0, -4, 0}, .drag = 1.4f,
        .sizes = curve(sizes), .colors = curve(colors),
        .trail = {true, define_trail(scene, 60, 0.3f, 0.2f, color)}}});
  return scene.define(
      {{.delay_us = delay, .rate = 0.6, .min_life_us = 1700 * ms, .max_life_us = 1900 * ms,
        .min_speed = 24, .max_speed = 28, .cone = 0.15f, .acceleration = gravity,
        .sizes = curve(sizes), .colors = curve(colors), .on_death = {true, stars},
        .trail = {true, define_trail(scene, 120, 0.25f, 1, {1, 0.6f, 0.2f, 0.7f})}}});
}

Vector comet_at(float seconds) {
  return {5 + 4 * std::cos(seconds * 4), 2 + std::sin(seconds * 4), 18 + 4 * std::sin(seconds * 4)};
}

// Draws each sprite as a soft disc, in the order given.
bool draw(std::span<const Sprite> sprites, const char *path) {
  std::vector<Color> pixels(width * height, {0.002f, 0.003f, 0.01f, 1});
  for (const Sprite &sprite : sprites) {
    float depth = sprite.position.z - camera.position.z;
    if (depth < 1) continue;
    float scale = focal_length / depth, radius = sprite.size * scale;
    float cx = width / 2 + (sprite.position.x - camera.position.x) * scale;
    float cy = horizon - (sprite.position.y - camera.position.y) * scale;
    for (int y = std::max(0, int(cy - radius)); y < height && y <= cy + radius; y++) {
      for (int x = std::max(0, int(cx - radius)); x < width && x <= cx + radius; x++) {
        float inside = std::max(0.0f, 1 - std::hypot(x - cx, y - cy) / radius);
        float alpha = sprite.color.a * inside * inside * (3 - 2 * inside);
        float behind = sprite.texture == smoke ? 1 - alpha : 1;
        Color &pixel = pixels[y * width + x];
        pixel = {pixel.r * behind + sprite.color.r * alpha, pixel.g * behind + sprite.color.g * alpha,
                 pixel.b * behind + sprite.color.b * alpha, 1};
      }
    }
  }

  std::ofstream file(path, std::ios::binary);
  file << "P6\n" << width << " " << height << "\n255\n";
  for (Color pixel : pixels) {
    for (float light : {pixel.r, pixel.g, pixel.b}) {
      file.put(char(int(255 * std::sqrt(std::min(light, 1.0f)))));
    }
  }
  return bool(file.flush());
}

}  // namespace

int main(int argc, char **argv) {
  char *end = nullptr;
  long long budget = argc == 3 ? std::strtoll(argv[1], &end, 10) : -1;
  if (budget < 0 || budget > UINT32_MAX || end == argv[1] || *end) {
    std::fputs("usage: demo BUDGET PICTURE.ppm\n", stderr);
    return 2;
  }

  Scene scene(budget);
  DesignId fire = define_campfire(scene);
  scene.play({.design = fire, .position = {-5, 0, 11}, .direction = up, .priority = 2,
              .radius = {true, 8}});
  EffectId comet = scene.play({.design = define_trail(scene, 900, 0.15f, 0.7f, {0.2f, 0.7f, 1, 0.5f}),
                               .position = comet_at(0), .direction = up, .reserved = 150,
                               .radius = {true, 1}});
  scene.play({.design = define_fireworks(scene, {1, 0.15f, 0.3f, 0.6f}, 0),
              .position = {-8, 0, 55}, .direction = up, .priority = 1, .radius = {true, 50}});
  scene.play({.design = define_fireworks(scene, {0.2f, 1, 0.3f, 0.6f}, 100 * ms),
              .position = {40, 0, 85}, .direction = up, .priority = 1, .radius = {true, 50}});
  scene.play({.design = fire, .position = {3, 0, -12}, .direction = up, .priority = 2,
              .reserved = 50, .radius = {true, 8}});

  // None of these effects ends, so each keeps its place in the reports.
  const char *names[] = {"campfire", "comet", "near fireworks", "far fireworks", "fire behind"};
  long long thinned[5] = {};
  for (int frame = 1; frame <= 360; frame++) {
    scene.move_to(comet, comet_at(frame / 60.0f));
    scene.tick(16'667, camera);
    for (int i = 0; const Report &report : scene.reports()) {
      thinned[i++] += report.skipped + report.evicted + report.dropped;
    }
  }

  for (int i = 0; const Report &report : scene.reports()) {
    std::printf("%-15s %5lld live %5lld drawn %6lld thinned%s\n", names[i], (long long)report.live,
                (long long)report.drawn, thinned[i], report.hidden ? " (hidden)" : "");
    i++;
  }

  if (!draw(scene.sprites(), argv[2])) {
    std::perror(argv[2]);
    return 1;
  }
}
