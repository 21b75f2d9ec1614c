test "a center line rounds each corner the way that it turns" {
  step_down = Jog {
    bundle: 0,
    x: 50,
    from_y: 0,
    to_y: 100,
    enters: :right,
    leaves: :right,
    first_radius: 10,
    second_radius: 20,
  }

  turn_back_up = Jog { ..step_down, x: 150, from_y: 100, to_y: 40, leaves: :left }
  pipe = Pipe {
    thickness: 24,
    start: End { x: 0, y: 0, side: :right },
    jogs: [step_down, turn_back_up],
    end: End { x: 90, y: 40, side: :right },
    label_column: 0,
  }

  expect center_line(pipe)
    == "M0 0 H40 A10 10 0 0 1 50 10 V80 A20 20 0 0 0 70 100"
      + " H140 A10 10 0 0 0 150 90 V60 A20 20 0 0 0 130 40 H90"
}
