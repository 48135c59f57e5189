// Facts about `fits`, which says whether steps can be matched in order.

part of directive

proof fn later_frames_do_no_harm(steps: [Step], frames: [Frame], count: Int) {
  require 0 <= count <= frames.size and fits(steps, frames[..count])

  claim fits(steps, frames)

  decreases frames.size

  if count < frames.size {
    later_frames_do_no_harm(steps, frames[..frames.size - 1], count)
  }
}

proof fn one_step_fits_any_frame(steps: [Step], frames: [Frame]) {
  require steps.size == 1

  claim fits(steps, frames) == any frame in frames { matches(steps[0], frame) }

  if frames.size > 0 { one_step_fits_any_frame(steps, frames[..frames.size - 1]) }
}

// Whether this many of the first steps fit, and no more.
spec fn fit_up_to(steps: [Step], frames: [Frame], done: Int) -> Bool {
  every count in 0..=steps.size { fits(steps[..count], frames) == (count <= done) }
}

proof fn same_steps_is_reflexive_and_symmetric(a: [Step], b: [Step]) {
  about same_steps(a, b)
  claim same_steps(a, b) == same_steps(b, a) and (a != b or same_steps(a, b))
}

proof fn same_steps_is_transitive(a: [Step], b: [Step], c: [Step]) {
  about same_steps(a, b), same_steps(b, c)
  claim if same_steps(a, b) and same_steps(b, c) { same_steps(a, c) }
}

pub proof fn same_steps_fit_alike(a: [Step], b: [Step], frames: [Frame]) {
  require same_steps(a, b)

  claim fits(a, frames) == fits(b, frames)

  decreases frames.size

  if a.size == 0 or frames.size == 0 { return }
  same_steps_fit_alike(a, b, frames[..frames.size - 1])
  same_steps_fit_alike(a[..a.size - 1], b[..b.size - 1], frames[..frames.size - 1])
}

pub proof fn each_step_needs_a_frame(steps: [Step], frames: [Frame]) {
  claim if fits(steps, frames) {
    every step in steps {
      any frame in frames { matches(step, frame) }
    }
  }
}

pub proof fn fewer_steps_fit(steps: [Step], frames: [Frame], dropped: Int) {
  require 0 <= dropped < steps.size and fits(steps, frames)

  claim fits(steps.without(dropped), frames)
}

pub proof fn another_frame_does_no_harm(steps: [Step], frames: [Frame], extra: Int) {
  require 0 <= extra < frames.size and fits(steps, frames.without(extra))

  claim fits(steps, frames)
}

// Whether each step matches the frame at its place, and the places rise.
pub spec fn is_placing(places: [Int], steps: [Step], frames: [Frame]) -> Bool {
  places.size == steps.size and every at, place in places {
    0 <= place < frames.size
      and (every earlier in 0..at { places[earlier] < place })
      and matches(steps[at], frames[place])
  }
}

// One way to place the steps, if they fit.
pub spec fn placing(steps: [Step], frames: [Frame]) -> [Int] {
  claim if fits(steps, frames) { is_placing(result, steps, frames) }

  if steps.size == 0 or frames.size == 0 { return [] }
  earlier = frames[..frames.size - 1]
  if fits(steps, earlier) { return placing(steps, earlier) }
  placing(steps[..steps.size - 1], earlier) + [earlier.size]
}

pub proof fn placed_steps_fit(places: [Int], steps: [Step], frames: [Frame]) {
  require is_placing(places, steps, frames)

  claim fits(steps, frames)

  if steps.size == 0 { return }
  last = steps.size - 1
  place = places[last]
  placed_steps_fit(places[..last], steps[..last], frames[..place])
  later_frames_do_no_harm(steps, frames, place + 1)
}

// Whether the frames are just what the steps ask for.
pub spec fn mirrors(frames: [Frame], steps: [Step]) -> Bool {
  frames.size == steps.size and every at, step in steps {
    frames[at].name == step.operation and frames[at].fields == step.fields
  }
}

pub proof fn steps_fit_their_mirror(steps: [Step], frames: [Frame]) {
  require mirrors(frames, steps)

  claim fits(steps, frames)

  if steps.size > 0 {
    steps_fit_their_mirror(steps[..steps.size - 1], frames[..frames.size - 1])
  }
}

// Other steps that fit there ask for less. This is why no step may be empty.
pub proof fn rivals_ask_for_less(rivals: [Step], steps: [Step], frames: [Frame]) {
  require mirrors(frames, steps) and fits(rivals, frames)

  claim total_fields(rivals) <= total_fields(steps) and total_names(rivals) <= total_names(steps)
  claim if total_fields(rivals) == total_fields(steps)
      and total_names(rivals) == total_names(steps) {
    same_steps(rivals, steps)
  }

  decreases steps.size

  if steps.size == 0 { return }
  last = steps.size - 1
  if fits(rivals, frames[..last]) {
    rivals_ask_for_less(rivals, steps[..last], frames[..last])
  } else {
    rivals_ask_for_less(rivals[..rivals.size - 1], steps[..last], frames[..last])
    subset_is_smaller(rivals[rivals.size - 1].fields, steps[last].fields)
  }
}

proof fn subset_is_smaller(subset: [Field], whole: [Field]) {
  require every field in subset { whole.has(field) }

  claim without_repeats(subset).size <= without_repeats(whole).size
  claim if without_repeats(subset).size == without_repeats(whole).size {
    every field in whole { subset.has(field) }
  }

  pigeonhole(without_repeats(subset), field => field, without_repeats(whole))
}
