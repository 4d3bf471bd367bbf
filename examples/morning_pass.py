"""An operator's script with two premature calls."""
from antennas import Dish
from schedule import frames, next_satellite, wind_speed

dish = Dish("north")
dish.connect("rotator-1")
dish.restore_calibration()
dish.track(next_satellite())

for frame in frames():
    dish.transmit(frame)
    if wind_speed() > 25:
        dish.stow()
