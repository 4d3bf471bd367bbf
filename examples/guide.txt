class Dish (examples/antennas.py:6)

  Dish(name)
    sets:      name
    not yet:   calibration, link, target

  connect(host)
    order:     can be called first
    sets:      link

  load_calibration(path)
    order:     connect(host) -> load_calibration(path)
    needs:     link [from connect(host)]
    sets:      calibration

  restore_calibration()
    order:     connect(host) -> restore_calibration()
    needs:     link [from connect(host)]
    may set:   calibration

  track(satellite)
    order:     connect(host) -> load_calibration(path) -> track(satellite)
    needs:     calibration [from load_calibration(path)], link [from connect(host)]
    sets:      target

  transmit(frame)
    order:     connect(host) -> load_calibration(path) -> track(satellite) -> transmit(frame)
    needs:     link [from connect(host)], target [from track(satellite)]

  stow()
    order:     connect(host) -> stow()
    needs:     link [from connect(host)]
    resets:    calibration, target
    cancels:   track, transmit
