const range = Range { low: 0.0, high: 10.0 }

expect range.landing(0.0) == :on_lower
expect range.landing(10.0) == :on_upper
expect range.landing(9.99999) == :inside
expect Range { low: 2.0, high: 2.0 }.landing(2.0) == :fixed

expect range.snap(1e-13) == 0.0
expect range.snap(10.0 - 1e-12) == 10.0
expect range.snap(1e-6) == 1e-6
expect range.snap(1e-9) == 0.0
expect range.snap(1.01e-9) == 1.01e-9
expect range.snap(10.0 - 1.09e-8) == 10.0
expect range.snap(10.0 - 1.11e-8) < 10.0
expect Range { low: 0.0, high: 1e-12 }.snap(9e-13) == 1e-12

expect Range { low: 0.5, high: 3.0 }.lifted() == Range { low: 0.5, high: 1e9 }
expect Range { low: 2e9, high: 3e9 }.lifted() == Range { low: 2e9, high: 3e9 }
