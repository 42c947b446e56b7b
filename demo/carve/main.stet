// Roughs out a pyramid with a flat tip, finishes it with a ball, and prints both cuts as G-code.

import tipdrop { Cutting, Model, Move, Position, Tip, Triangle }
import vectors { vec2, vec3 }

// The machine moves in steps of this size, which three decimals print exactly.
const resolution = 0.001

// It's 20 wide and 8 high.
fn pyramid() -> Model {
  base = [
    vec3(10.0, -10.0, 0.0),
    vec3(10.0, 10.0, 0.0),
    vec3(-10.0, 10.0, 0.0),
    vec3(-10.0, -10.0, 0.0),
  ]
  top = vec3(0.0, 0.0, 8.0)
  Model.new(List.filled_by(4, i => Triangle { a: base[i], b: base[(i + 1) % 4], c: top }))
}

// Goes back and forth over the stock, which is 30 wide, in that many rows.
fn zigzag(rows: Int) -> List<Position> {
  List.filled_by(2 * rows, i => {
    vec2(if i % 4 is 1 | 2 { 15.0 } else { -15.0 }, 30.0 * F64(i / 2) / F64(rows - 1) - 15.0)
  })
}

// A wide tip takes the stock off 2 at a time, and leaves 0.5 on the model and above the table.
fn rough(model: Model) -> List<Move> {
  cutting = Cutting {
    top: 10.0,
    floor: 0.5,
    depth: 2.0,
    allowance: 0.5,
    accuracy: 0.1,
    clearance: 3.0,
    resolution,
  }

  model.plan_cut(Tip.flat(3.0), [zigzag(11)], cutting)
}

// Little is left by then, so a small ball goes the whole depth in one pass, with close rows.
fn finish(model: Model) -> List<Move> {
  cutting = Cutting {
    top: 10.0,
    floor: 0.0,
    depth: 10.0,
    accuracy: 0.01,
    clearance: 3.0,
    resolution,
  }

  model.plan_cut(Tip.round(1.5), [zigzag(101)], cutting)
}

fn g_code(move: Move) -> Text {
  command = if move.motion == :cut { "G1" } else { "G0" }
  "{command} X{move.to.x.to_fixed(3)} Y{move.to.y.to_fixed(3)} Z{move.to.z.to_fixed(3)}"
}

fn main() {
  model = pyramid()
  for (name, moves) in [("roughing", rough(model)), ("finishing", finish(model))] {
    Console.print("({name}: {moves.size} points)")
    for move in moves { Console.print(g_code(move)) }
  }
}
