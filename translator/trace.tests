import ../machine/program { Builder }

// Traces code that has two locals, and then branches on the first.
fn trace_of(code: [Op], is_metered: Bool = false) -> Trace {
  program = Builder().finish(code + [:get(1), :drop, :get(0), :jump_if_zero(0)])
  is_join = List.filled(program.code.size, false)
  trace_from(program, is_join, Label { position: 0, depth: 2 }, is_metered)
}

fn kinds(trace: Trace) -> List<Kind> { trace.steps.map(step => step.kind) }

test "moving words about takes no steps" {
  trace = trace_of([:get(0), :get(1), :set(0), :set(1), :push(7), :duplicate, :swap, :drop])
  expect kinds(trace) == [:branch]
  expect trace.frame == [:variable(1), :variable(0), :constant(7)]
  expect trace.targets == [Label { position: 12, depth: 3 }, Label { position: 12, depth: 3 }]
}

test "a step that stops goes back to just after the last effect" {
  trace = trace_of([:get(0), :select_pen, :get(0), :get(1), :add, :get(1), :divide])
  expect kinds(trace) == [:select_pen, :add, :divide, :branch]
  expect trace.snapshots[trace.steps[2].snapshot].position == 4
}

test "an instruction that would underflow is left to the stack machine" {
  trace = trace_of([:push(1), :add], is_metered: true)
  expect kinds(trace) == [:charge, :stop] and trace.steps[0].constants == [1, 3]
  expect trace.snapshots[1].position == 1
}

test "a trace's frame and its length are bounded" {
  expect kinds(trace_of(List.filled(max_frame, Op.push(0)))) == [:stop]
  long = trace_of(List.filled(1000, Op.jump(0)))
  expect long.targets == [Label { position: max_trace_length, depth: 2 }]
}

test "a short procedure is inlined, and a stop inside it knows the call" {
  var builder = Builder()
  ratio = builder.procedure(arguments: 2, results: 1, [:get(0), :get(1), :divide])
  program = builder.finish([:get(0), :get(0), :call(ratio), :jump_if_zero(0)])
  label = Label { position: program.procedures[program.main].entry, depth: 1 }
  trace = trace_from(program, List.filled(program.code.size, false), label, is_metered: false)
  expect kinds(trace) == [:divide, :branch] and trace.length == 8
  expect trace.peak == 1 + 8 + 2 + 2
  expect trace.snapshots[0].calls == [Call { procedure: ratio, shift: 1, resume_at: 7 }]
}

test "a word is read again only if a store may have changed it" {
  expect kinds(trace_of([:get(0), :load(1), :get(0), :load(1)])) == [:load, :branch]
  expect kinds(trace_of([:get(0), :get(1), :pack(2), :load(1)])) == [:pack_two, :branch]
  expect kinds(trace_of([:get(0), :load(1), :get(1), :get(0), :store(0), :get(0), :load(1)]))
    == [:load, :store, :load, :branch]
}
