import ../instructions { Op }
import ../machine/program { Builder }
import ./code { Label }
import ./trace { trace_from }

// Returns the steps for code that has three locals, without the stop at its end.
fn fused(code: [Op]) -> List<Kind> {
  program = Builder().finish(code + [:get(2), :drop])
  is_join = List.filled(program.code.size, false)
  var trace = trace_from(program, is_join, Label { position: 0, depth: 3 }, is_metered: false)
  fuse(edit trace)
  trace.steps[..trace.steps.size - 1].map(step => step.kind)
}

test fused {
  [:get(0), :get(1), :push(9), :divide, :add]                => [:add_quotient_k]
  [:get(0), :push(0), :divide]                               => [:constant, :divide]
  [:get(0), :get(1), :multiply, :get(2), :divide]            => [:scale]
  [:get(0), :get(1), :add, :duplicate, :get(2), :add]        => [:add, :add]
  [:get(0), :load(1), :get(0), :load(0)]                     => [:load_point]
  [:get(0), :duplicate, :load(0), :swap, :load(1), :line_to] => [:line_to_point]
}

test "a load isn't moved past a store, or a fault past a line" {
  expect fused([:get(0), :load(0), :get(1), :get(2), :store(0), :get(0), :load(1)])
    == [:load, :store, :load]
  scale: List<Op> = [:get(0), :get(1), :subtract, :get(2), :multiply, :get(1), :divide]
  expect fused(scale + [:get(0), :get(0), :line_to, :get(0), :add])
    == [:scale_difference, :line_to, :add]
}

test "two loads are paired across a new block or a line, unless the block is stored" {
  (first, second) = ([Op.get(0), :load(0)], [Op.get(0), :load(1)])
  pair: List<Op> = [:get(2), :get(2), :pack(2)]
  expect fused(first + pair + second) == [:load_point, :pack_two]
  expect fused(first + [:get(2), :get(2), :line_to] + second) == [:load_point, :line_to]
  expect fused(first + [:get(0), :get(1)] + pair + [:store_at] + second)
    == [:load, :store_new_pair, :load]
}

fn both_axes(op: Op, second_x: Word = 0) -> List<Op> {
  [:get(0), :load(0), :get(1), :load(second_x), op, :get(0), :load(1), :get(1), :load(1), op]
}

test "the same sum on both axes of two points is one step" {
  expect fused(both_axes(:add)) == [:add_points]
  expect fused(both_axes(:subtract)) == [:subtract_points]
  expect fused(both_axes(:add, second_x: 2)) == [:load_point, :load_pair, :add, :add]
}

test "a new pair is stored in one step, unless something else needs it" {
  pair: List<Op> = [:get(0), :get(1), :get(2), :get(2), :pack(2)]
  expect fused(pair + [:store_at]) == [:store_new_pair]
  expect fused(pair + [:duplicate, :set(2), :store_at]) == [:pack_two, :store_at]
}
