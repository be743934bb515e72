expect rpm(Rotor { angle: 0.0, spin: tau / 4.0 }).is_near(15.0, 1e-9)

expect [-0.06, -0.05, 0.05, 0.06].map(spin => Text(rotor_state(Rotor { angle: 0.0, spin })))
  == ["Reversed", "Stalled", "Stalled", "Turning"]
