"""A dish with unwritten rules about the order of its calls."""
import json
import socket


class Dish:
    def __init__(self, name):
        self.name = name
        self.link = None
        self.calibration = None
        self.target = None

    def connect(self, host):
        self.link = socket.create_connection((host, 4533))

    def load_calibration(self, path):
        self.link.send(b"CALIBRATE " + self.name.encode())
        with open(path) as file:
            self.calibration = json.load(file)

    def restore_calibration(self):
        if self.link.recv(1) == b"Y":
            self.calibration = json.loads(self.link.recv(4096))

    def track(self, satellite):
        self.link.send(satellite.bearing(self.calibration))
        self.target = satellite

    def transmit(self, frame):
        self.link.send(self.target.address + frame)

    def stow(self):
        self.link.send(b"STOW")
        self.calibration = None
        self.target = None
