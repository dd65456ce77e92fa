// A stack machine that drives a pen plotter, with a conservative garbage collector beneath it.
//
// Make a Program with a Builder, give it to a Machine, run that, and read its drawing. The
// instructions that programs are made of are in instructions.stet.

pub module

import ./collector/heap
import ./collector/layout
import ./machine/drawing
import ./machine/faults
import ./machine/interpreter
import ./machine/program

// Writing a program.
pub type Word = layout.Word
pub type Builder = program.Builder
pub type BuildError = program.BuildError
pub type Program = program.Program
pub type Definition = program.Definition

// Running one.
pub type Machine = interpreter.Machine<Word>
pub type Options = interpreter.Options
pub type HeapStart = layout.HeapStart
pub type PageCount = layout.PageCount
pub type Statistics = heap.Statistics
pub type Fault = faults.Fault
pub type Reason = faults.Reason
pub type Place = program.Place

// What it draws.
pub type Drawing = drawing.Drawing
pub type Line = drawing.Line
pub type Point = drawing.Point
