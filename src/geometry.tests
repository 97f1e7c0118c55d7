const block = Rect { left: 10, top: 10, right: 20, bottom: 20 }

expect not block.is_missed_by(Point(0, 15), Point(30, 15))
expect not block.is_missed_by(Point(15, 15), Point(15, 15))
expect not block.is_missed_by(Point(0, 20), Point(20, 0))  // It grazes a corner.
expect block.is_missed_by(Point(0, 19), Point(19, 0))
expect block.is_missed_by(Point(0, 15), Point(9, 15))
expect block.gap(Rect(23, 24, 30, 30)) == 5
expect block.gap(Rect(20, 0, 30, 15)) == 0
