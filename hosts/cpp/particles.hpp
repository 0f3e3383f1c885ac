// A thin C++20 wrapper around the generated particles.h, which documents each type and call.
// It owns the scene, and turns a refusal into an exception.
#pragma once

#include <span>
#include <stdexcept>
#include <string>
#include <vector>

#include "particles.h"

namespace particles {

using Camera = particles_Camera;
using Color = particles_Color;
using ColorKey = particles_ColorKey;
using Cue = particles_Cue;
using DesignId = particles_DesignId;
using EffectId = particles_EffectId;
using Emitter = particles_Emitter;
using Report = particles_Report;
using SizeKey = particles_SizeKey;
using Sprite = particles_Sprite;
using Totals = particles_Totals;
using Vector = particles_Vec3F32;
using ViewPlane = particles_ViewPlane;

// These lend an array or a vector of keys to an Emitter, so it has to last until `define` returns.
inline particles_SizeKeyList curve(std::span<const SizeKey> keys) {
  return {const_cast<SizeKey *>(keys.data()), keys.size(), 0};
}

inline particles_ColorKeyList curve(std::span<const ColorKey> keys) {
  return {const_cast<ColorKey *>(keys.data()), keys.size(), 0};
}

// This lends planes to a Camera, so they have to last for as long as it's used.
constexpr particles_ViewPlaneList view_planes(std::span<const ViewPlane> planes) {
  return {const_cast<ViewPlane *>(planes.data()), planes.size(), 0};
}

// Thrown by a call that was refused. The scene is as it was before the call.
struct Refused : std::invalid_argument {
  using std::invalid_argument::invalid_argument;
};

// Use a scene from one thread at a time. It has the same visibility as the generated types.
class __attribute__((visibility("hidden"))) Scene {
 public:
  explicit Scene(uint32_t budget) { particles_Scene_new(budget, &scene_); }
  ~Scene() { particles_drop_Scene(&scene_); }
  Scene(const Scene &) = delete;
  Scene &operator=(const Scene &) = delete;

  uint32_t budget() const { return particles_Scene_budget(&scene_); }

  // What no longer fits is thinned at once, and the next tick reports it.
  void set_budget(uint32_t budget) { particles_Scene_set_budget(&scene_, budget); }

  DesignId define(const std::vector<Emitter> &emitters) {
    auto result = particles_Scene_define(&scene_, {emitters.data(), emitters.size()});
    if (result.kind == particles_DesignIdOrBadEmitter_ok) return result.ok;
    throw Refused("emitter " + std::to_string(result.failed.emitter) + ": bad " +
                  text(particles_field_name(result.failed.field)));
  }

  EffectId play(const Cue &cue) {
    auto result = particles_Scene_play(&scene_, &cue);
    if (result.kind == particles_EffectIdOrProblem_ok) return result.ok;
    throw Refused(text(particles_problem_name(result.failed)));
  }

  bool is_playing(EffectId effect) const { return particles_Scene_is_playing(&scene_, &effect); }

  // Returns false if the effect has finished.
  bool move_to(EffectId effect, Vector position) {
    auto result = particles_Scene_move_to(&scene_, &effect, &position);
    if (result.kind == particles_NothingOrProblem_ok) return true;
    if (result.failed == particles_Problem_not_playing) return false;
    throw Refused(text(particles_problem_name(result.failed)));
  }

  void stop(EffectId effect) { particles_Scene_stop(&scene_, &effect); }

  Totals tick(int64_t elapsed_us, const Camera &camera) {
    auto result = particles_Scene_tick(&scene_, elapsed_us, &camera);
    if (result.kind == particles_TotalsOrProblem_ok) return result.ok;
    throw Refused(text(particles_problem_name(result.failed)));
  }

  // These two are valid until the scene is next changed.
  std::span<const Sprite> sprites() const {
    auto slice = particles_Scene_sprites(&scene_);
    return {slice.data, slice.size};
  }

  std::span<const Report> reports() const {
    auto slice = particles_Scene_reports(&scene_);
    return {slice.data, slice.size};
  }

 private:
  static std::string text(particles_Str str) { return {str.data, str.size}; }

  particles_Scene scene_;
};

}  // namespace particles
