// Wide, low things on the counter at calibration.

import parcel { MarkedPlace, calibrate_real }
import ../demo/sensor { Block, Sensor }
import ./shop { class_for, noisy_scan, overhead }

test "a board over half of the counter has to be cleared away" {
  board = each(
    Block { length: 420.0, width: 600.0, height: 8.0, x: 200.0 },
    Block { length: 450.0, width: 650.0, height: 20.0, x: 180.0 },
  )

  expect calibrate_real(noisy_scan([board], each(0..6))) fails :not_empty_and_level
}

test "a tray in the marked place changes neither the tilt nor the margin" {
  seed = each(0..16)
  marked_place = MarkedPlace { min_x: 180, max_x: 600, min_y: -400, max_y: 400 }
  tray = Block { length: 300.0, width: 700.0, height: 20.0, x: 350.0 }
  counter = calibrate_real(noisy_scan([tray], seed, 6.0), marked_place: marked_place)
  expect (counter.tilt.degrees(), counter.height_margin) == (6.0, 3)

  packet = Block { length: 230.0, width: 160.0, height: 18.0 }
  expect class_for(noisy_scan([tray, packet], seed, 6.0), counter) == "Letter"
}

test "nor does it stop calibration" {
  marked_place = MarkedPlace { min_x: 120, max_x: 700, min_y: -400, max_y: 400 }
  tray = Block { length: 400.0, width: 700.0, height: 25.0, x: 340.0 }
  scan = Sensor { ..overhead, lean: 9.0 }.scan([tray])
  expect calibrate_real(scan, marked_place: marked_place).tilt.degrees() == 9.0
}
