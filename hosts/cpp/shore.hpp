// A C++ face for the library's C interface. It frees what the library returns, and throws its
// failures. The structs are the library's own, and tide.h describes their fields.
#pragma once

#include <cstdint>
#include <stdexcept>
#include <string>
#include <type_traits>
#include <vector>

#include "tide.h"

// Unless this is defined, as README.md advises, the library's structs are hidden. Then g++ warns if
// a type that holds one isn't.
#ifndef STET_HIDES_NOTHING
#pragma GCC visibility push(hidden)
#endif

namespace tide {

struct LowTide {
  std::vector<tide_Record> finds;
  std::vector<tide_Fall> falls;
};

struct Dig {
  int64_t blows;
  std::vector<tide_Fall> falls;
  std::vector<tide_Record> hits;
};

// Says why a fossil can't be collected.
struct Refused : std::runtime_error {
  explicit Refused(tide_Refusal why) : std::runtime_error(describe(why)), reason(why) {}

  tide_Refusal reason;

 private:
  static const char *describe(tide_Refusal why) {
    if (why == tide_Refusal_unknown_id) return "no fossil has that id";
    if (why == tide_Refusal_already_collected) return "it has already been collected";
    if (why == tide_Refusal_lost) return "it has been lost";
    if (why == tide_Refusal_covered) return "it's covered";
    return "it's under the water";
  }
};

// Says why a course can't be dug now: nowhere_to_stand, below_the_beach or out_of_reach.
struct DigRefused : std::runtime_error {
  explicit DigRefused(tide_DigRefusal why) : std::runtime_error(describe(why)), reason(why) {}

  tide_DigRefusal reason;

 private:
  static const char *describe(tide_DigRefusal why) {
    if (why == tide_DigRefusal_nowhere_to_stand) return "there's nowhere to stand";
    if (why == tide_DigRefusal_below_the_beach) return "its base is lower than the beach";
    return "it's out of reach";
  }
};

// A Shore is for one thread at a time.
class Shore {
 public:
  // Layers go lowest first. Throws std::invalid_argument if the shore is impossible, and names the
  // first number that's out of range, if there is one.
  Shore(const std::vector<tide_Layer> &layers, const tide_Slope &slope,
        const std::vector<tide_Fossil> &fossils) {
    tide_ShoreOrBadShore made;
    tide_TryStatus status = tide_try_Shore_new(nullptr, {layers.data(), layers.size()}, &slope,
                                               {fossils.data(), fossils.size()}, &made);
    if (status == tide_PANICKED) {
      check_ranges(layers, slope, fossils);
      throw std::invalid_argument(tide_stopped());
    }
    if (status != tide_RETURNED) throw std::runtime_error(tide_stopped());
    if (made.kind != tide_ShoreOrBadShore_ok) throw std::invalid_argument(describe(made.failed));
    shore_ = made.ok;
  }

  Shore(const Shore &) = delete;
  Shore &operator=(const Shore &) = delete;
  ~Shore() { tide_drop_Shore(&shore_); }

  // Throws std::invalid_argument, and changes nothing, if the fossil is impossible as it would be
  // in a new shore, or if no standing rock would hold it.
  void bury(const tide_Fossil &fossil) {
    // This comes first, since the library would panic at a bad number, and that costs the shore.
    check_ranges(fossil);
    tide_NothingOrBadShore buried = tide_Shore_bury(&shore_, &fossil);
    if (buried.kind != tide_NothingOrBadShore_ok) {
      throw std::invalid_argument(describe(buried.failed));
    }
  }

  // Throws std::invalid_argument, and changes nothing, if the tide or the weather is impossible.
  // If it throws std::bad_alloc, the tide has still passed.
  LowTide pass_tide(const tide_Tide &tide, const tide_Weather &weather) {
    tide_LowTideOrBadTide passed = tide_Shore_pass_tide(&shore_, &tide, &weather);
    if (passed.kind != tide_LowTideOrBadTide_ok) {
      throw std::invalid_argument(describe(passed.failed));
    }

    Owned low_tide(passed.ok, tide_drop_LowTide);
    return {to_vector(low_tide.value.finds), to_vector(low_tide.value.falls)};
  }

  // Throws std::invalid_argument if there's no such course or the blows are out of range, and
  // DigRefused if the course can't be dug now. Neither changes anything. If it throws
  // std::bad_alloc, the blows may still have been struck.
  Dig dig(int64_t course, int64_t blows) {
    tide_DigOrDigRefusal dug = tide_Shore_dig(&shore_, course, blows);
    if (dug.kind != tide_DigOrDigRefusal_ok) {
      if (dug.failed == tide_DigRefusal_no_such_course) {
        throw std::invalid_argument("there's no course " + std::to_string(course));
      }
      if (dug.failed == tide_DigRefusal_blows_out_of_range) {
        throw std::invalid_argument("the blows are out of range");
      }
      throw DigRefused(dug.failed);
    }

    Owned done(dug.ok, tide_drop_Dig);
    return {done.value.blows, to_vector(done.value.falls), to_vector(done.value.hits)};
  }

  std::vector<tide_Record> finds() const {
    return to_vector(Owned(tide_Shore_finds(&shore_), tide_drop_RecordList).value);
  }

  // Throws Refused, and changes nothing, unless the fossil is one of the finds.
  tide_Record collect(int64_t id) {
    tide_RecordOrRefusal collected = tide_Shore_collect(&shore_, id);
    if (collected.kind != tide_RecordOrRefusal_ok) throw Refused(collected.failed);
    return collected.ok;
  }

  // Throws std::out_of_range if no fossil has this id.
  tide_Record record(int64_t id) const {
    tide_RecordOrNone found = tide_Shore_record(&shore_, id);
    if (!found.is_some) throw std::out_of_range("no fossil has the id " + std::to_string(id));
    return found.value;
  }

  std::vector<tide_Course> courses() const {
    return to_vector(Owned(tide_Shore_courses(&shore_), tide_drop_CourseList).value);
  }

  std::vector<tide_Ground> ground() const {
    return to_vector(Owned(tide_Shore_ground(&shore_), tide_drop_GroundList).value);
  }

 private:
  // Frees what the library returned, even if copying it throws.
  template <class Value>
  struct Owned {
    Owned(Value value, void (*drop)(Value *)) : value(value), drop(drop) {}
    Owned(const Owned &) = delete;
    ~Owned() { drop(&value); }

    Value value;
    void (*drop)(Value *);
  };

  template <class List, class Item = std::remove_pointer_t<decltype(List::data)>>
  static std::vector<Item> to_vector(const List &list) {
    return std::vector<Item>(list.data, list.data + list.size);
  }

  // The library decides what's out of range, but can't say where it was, so this finds it. The
  // ranges repeat those in units.stet, which tide.h gives beside each field.
  static void check_ranges(const std::vector<tide_Layer> &layers, const tide_Slope &slope,
                           const std::vector<tide_Fossil> &fossils) {
    for (size_t index = 0; const tide_Layer &layer : layers) {
      std::string owner = "layer " + std::to_string(index++);
      check_range(owner, "thickness", layer.thickness, 1, tide_max_length);
      check_range(owner, "hardness", layer.hardness, 1, tide_max_hardness);
      check_range(owner, "max_overhang", layer.max_overhang, 0, tide_max_length);
      if (layer.wetness_limit.is_some) {
        check_range(owner, "wetness_limit", layer.wetness_limit.value, 0, tide_max_length);
      }
      check_range(owner, "breaks_into", layer.breaks_into, tide_Grade_mud, tide_Grade_boulders);
    }

    check_range("slope", "width", slope.width, 1, tide_max_length);
    check_range("slope", "drop", slope.drop, 0, tide_max_length);
    check_range("slope", "sand", slope.sand, 0, tide_max_length);

    for (const tide_Fossil &fossil : fossils) check_ranges(fossil);
  }

  static void check_ranges(const tide_Fossil &fossil) {
    std::string owner = "fossil " + std::to_string(fossil.id);

    // A layer's position is a Size, which is Stet's own type for one, and goes up to 2^56.
    check_range(owner, "layer", fossil.layer, 0, int64_t{1} << 56);
    check_range(owner, "height", fossil.height, 0, tide_max_length);
    check_range(owner, "depth", fossil.depth, 0, tide_max_length);
    check_range(owner, "size", fossil.size, 1, tide_max_length);
    check_range(owner, "grams", fossil.grams, 1, INT64_MAX);
    check_range(owner, "hardness", fossil.hardness, 1, tide_max_hardness);
  }

  static void check_range(const std::string &owner, const char *field, int64_t number,
                          int64_t least, int64_t most) {
    if (least <= number && number <= most) return;
    throw std::invalid_argument(owner + ": " + field + " " + std::to_string(number) +
                                " is out of range");
  }

  static std::string describe(const tide_BadShore &problem) {
    if (problem.kind == tide_BadShore_no_layers) return "the cliff has no layers";
    if (problem.kind == tide_BadShore_duplicate_id) {
      return "two fossils have the id " + std::to_string(problem.duplicate_id);
    }
    if (problem.kind == tide_BadShore_rock_has_gone) {
      return "fossil " + std::to_string(problem.rock_has_gone) + " is where the rock has gone";
    }
    return "fossil " + std::to_string(problem.outside_its_layer) + " is outside its layer";
  }

  static std::string describe(tide_BadTide problem) {
    if (problem == tide_BadTide_low_above_high) return "low water is above high water";
    if (problem == tide_BadTide_level_out_of_range) return "a water level is out of range";
    return "the waves, rain or drying are out of range";
  }

  tide_Shore shore_;
};

}  // namespace tide

#ifndef STET_HIDES_NOTHING
#pragma GCC visibility pop
#endif
