// The driver's answers and its files' bytes, compared with those of a plain model (P6).
import random
import server/scenarios
import /src/main { with_tool }
import ./helpers/driver { expect_like_model }
import ./helpers/model { Model, Step, any_replacement, likely_batch, likely_step, questions }

test "P6: any runs answer and store as the model does" (runs: [(List<Step>, Bool); 3])
    with scenarios {
  with_tool(() => {
    var model = Model.new()
    for (steps, halts) in runs { expect_like_model(edit model, steps, halts) }
    expect_like_model(edit model, questions(), false)
  })
}

test "P6: long histories with nested recipes answer and store as the model does" with scenarios {
  var rng = random.new(each(0..30))
  with_tool(() => {
    var model = Model.new()
    for _ in 0..10 {
      var steps = questions()
      for _ in 0..rng.below(30) { steps.append([likely_step(edit rng)] + questions()) }
      expect_like_model(edit model, steps, rng.below(2) == 0)
    }
  })
}

test "P6: histories of batches answer and store as the model does" with scenarios {
  var rng = random.new(each(0..100))
  with_tool(() => {
    var model = Model.new()
    for _ in 0..6 {
      var steps = questions()
      for _ in 0..rng.below(20) {
        steps.append(likely_batch(edit rng) + [likely_step(edit rng)] + questions())
      }

      left_open = likely_batch(edit rng).filter(step => step is not :commit(_) | :abort)
      expect_like_model(edit model, steps + left_open, rng.below(2) == 0)
    }
  })
}

test "P6: histories of replacements answer and store as the model does" with scenarios {
  var rng = random.new(each(0..100))
  with_tool(() => {
    var model = Model.new()
    for _ in 0..6 {
      var steps = questions()
      for _ in 0..rng.below(20) {
        for _ in 0..4 { steps.push(likely_step(edit rng)) }
        steps.append([any_replacement(edit rng)] + questions())
      }

      expect_like_model(edit model, steps, rng.below(2) == 0)
    }
  })
}
