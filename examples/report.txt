examples/morning_pass.py:8: Dish.track is premature
    calibration is set on only some paths
    call first: load_calibration(path)
examples/morning_pass.py:11: Dish.transmit is premature
    target may be reset by stow at examples/morning_pass.py:13
    call first: load_calibration(path) -> track(satellite)
6 calls checked, 2 premature.
