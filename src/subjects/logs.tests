// Log files and the standard library's other objects, beside an antenna with the same method names.
import server/scenarios
import ../main { expect_whole_report }

const dish_named_like_a_file = """
  import socket


  class Dish:
      def __init__(self):
          self.link = None

      def connect(self, host):
          self.link = socket.create_connection((host, 4533))

      def start(self):
          self.link.sendall(b"START")

      def send(self, frame):
          self.link.sendall(frame)

      def write(self, command):
          self.link.sendall(command)

      def close(self):
          self.link.close()
          self.link = None
  """

test "a log file isn't listed" with scenarios {
  script = """
    from dish import Dish
    log = open("pass.log", "a")
    d = Dish()
    d.connect("north")
    log.write("connected\\n")
    d.write(b"AZ 120")
    d.close()
    log.close()
    """

  expect_whole_report(dish_named_like_a_file, script, 0, ["4 calls checked, 0 premature."])
}

test "a premature call beside a log file is still reported" with scenarios {
  script = """
    import sys
    from dish import Dish
    d = Dish()
    with open("pass.log", "a") as log:
        d.connect("north")
        d.close()
        log.write("closed\\n")
        sys.stderr.write("one more command\\n")
        d.write(b"STOW")
    """

  expect_whole_report(dish_named_like_a_file, script, 1, [
    "pass.py:9: Dish.write is premature",
    "    link is reset by close at pass.py:6",
    "    call first: connect(host)",
    "4 calls checked, 1 premature.",
  ])
}

test "a log file may go through the script's own functions" with scenarios {
  script = """
    import sys
    from dish import Dish

    def open_log(name):
        return open(name + ".log", "a")

    def note(out, text):
        out.write(text + "\\n")

    def finish():
        log.close()

    log = open_log("pass")
    d = Dish()
    d.connect("north")
    note(log, "connected")
    note(sys.stdout, "connected")
    d.close()
    finish()
    """

  expect_whole_report(dish_named_like_a_file, script, 0, ["3 calls checked, 0 premature."])
}

test "sockets and threads aren't listed, however they're imported" with scenarios {
  script = """
    import socket as net
    from socket import socket
    from threading import Thread
    from dish import Dish
    from alarms import heartbeat
    Thread(target=heartbeat, daemon=True).start()
    weather = net.create_connection(("mast", 4001))
    weather.send(b"WIND?")
    desk = socket()
    desk.connect(("desk", 4002))
    d = Dish()
    d.connect("north")
    d.start()
    desk.send(b"STARTED")
    weather.close()
    desk.close()
    """

  expect_whole_report(dish_named_like_a_file, script, 0, ["3 calls checked, 0 premature."])
}

test "paths, databases, processes and temporary files aren't listed" with scenarios {
  script = """
    import io, sqlite3, subprocess, tempfile
    from pathlib import Path
    from dish import Dish
    db = sqlite3.connect("passes.db")
    text = io.StringIO()
    text.write("pass 12")
    with Path("pass.log").open("a") as log, tempfile.NamedTemporaryFile() as spool:
        log.write(text.getvalue())
        spool.write(b"frame")
    recorder = subprocess.Popen(["record"])
    d = Dish()
    d.connect("north")
    d.send(b"frame")
    recorder.wait()
    db.close()
    """

  expect_whole_report(dish_named_like_a_file, script, 0, ["3 calls checked, 0 premature."])
}

test "an object that the standard library didn't make is listed" with scenarios {
  script = """
    import serial
    from dish import Dish
    log = open("pass.log", "a")
    port = serial.Serial("COM3")
    d = Dish()
    d.connect("north")
    port.write(b"LAMP ON")
    log.write("lamp on\\n")
    log.close()
    """

  expect_whole_report(dish_named_like_a_file, script, 3, [
    "pass.py:7: not checked: it isn't known which object write belongs to",
    "2 calls checked, 0 premature, 1 place not checked.",
  ])
}
