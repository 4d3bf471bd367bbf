import ./samples { report_on }

const dish = """
  class Dish:
      def __init__(self): self.link = None
      def connect(self):
          self.link = dial()
          return self
      def write(self, text): self.link.send(text)
      def close(self): self.link = None
      def __enter__(self): return self.connect()
      def __exit__(self, *error): self.close()
  """

// The report on a script that has imported Dish, and an antenna `north` that isn't followed.
fn with_north(script: Str, others: [(Str, Str)] = []) -> Text {
  whole = "{script}\nfrom dish import Dish\nfrom site import north"
  report_on(copy others + [("dish.py", dish), ("s", whole[..])])
}

fn listed_at(line: Int) -> Text {
  "s:{line}: not checked: it isn't known which object write belongs to"
}

test "the form of the import makes no difference" {
  (heading, made) = each(
    ("import socket", "socket.socket()"),
    ("import socket as net", "net.socket()"),
    ("from socket import socket", "socket()"),
    ("from socket import socket as plug", "plug()"),
    ("from socket import *", "socket()"),
    ("import urllib.request", "urllib.request.urlopen(u)"),
    ("import urllib.request as web", "web.urlopen(u)"),
    ("from urllib import request", "request.urlopen(u)"),
    ("import logging.handlers", "logging.FileHandler(p)"),
    ("from sys import stderr", "stderr"),
    ("import sys as system", "system.stderr"),
    ("from vendor import *", "open(p)"),
    ("import gzip; opener = gzip.open if x else open", "opener(p)"),
    ("try: import sqlite3\nexcept ImportError: sqlite3 = None", "sqlite3.connect(p)"),
  )

  use = each("$.write(t)", "f = $; f.close()", "with $ as f: f.write(t)")
  expect with_north("{heading}\n{use.replace("$", made)}") == ""
}

test "a name that only looks like the library's is listed" {
  (heading, made) = each(
    ("from vendor import open", "open(p)"),
    ("from vendor import socket", "socket.socket()"),
    ("import vendor as socket", "socket.socket()"),
    ("from .socket import socket", "socket()"),
    ("from . import socket", "socket.socket()"),
    ("from io import StringIO; from vendor import StringIO", "StringIO()"),
    ("def open(p): return north", "open(p)"),
    ("open = north.opener", "open(p)"),
    ("import sys; sys = north", "sys.stdout"),
    ("import sys; sys.stdout = north", "sys.stdout"),
    ("pass", "socket.socket()"),
  )

  expect with_north("{heading}\n{made}.write(t)") == listed_at(2)
  expect with_north("def go(open): open(p).write(t)\ngo(north.opener)") == listed_at(1)
}

test "a file that was given hides the library" {
  expect with_north("import socket\nsocket.socket().write(t)", [("socket.py", "socket = dial")])
    == listed_at(2)
  expect with_north("from tools import *\nopen(p).write(t)", [("tools.py", "open = dial")])
    == listed_at(2)
  expect with_north("from tools import *\nopen(p).write(t)", [("tools.py", "shut = dial")]) == ""
}

test "what the library only hands back is listed" {
  made = each(
    "copy.copy(north)",
    "pickle.load(open(p))",
    "queue.Queue().get()",
    "shelve.open(p)['north']",
    "random.choice([north])",
    "threading.Thread().dish",
  )

  expect with_north("import copy, pickle, queue, random, shelve, threading\n{made}.write(t)")
    == listed_at(2)
}

test "a log may be missing, or be one of several" {
  start = each(
    "f = None\nif x: f = open(p)",
    "if x: f = open(p)",
    "f = open(p) if x else sys.stdout",
    "f = p and open(p)",
    "f = north\nf = open(p)",
    "f = open(p)\nwhile x: f.close(); f = open(p)",
    "def pick(f=None): return f or sys.stderr\nf = pick()",
    "sys.stdout = open(p)\nf = sys.stdout",
  )

  expect with_north("import sys\n{start}\nf.write(t)") == ""
}

test "a call is listed if any path may bring an antenna that isn't followed" {
  script = each(
    "f = open(p); f.write(t)\nf = north; f.write(t)",
    "f = open(p) if x else north\nf.write(t)",
    "f = open(p)\nwhile x: f.write(t); f = north",
    "f = open(p); from site import f\nf.write(t)",
    "def go(f):\n f.write(t)\ngo(open(p)); go(north)",
    "def go(f):\n f.write(t)\ngo(open(p)); later(go)",
    "def go(f=None):\n (f or open(p)).write(t)",
    "def go(f, n):\n if n: go(open(p), 0); f.write(t)\ngo(north, 1)",
    "def unused(f):\n f.write(t); unused(open(p))",
    "def main():\n def go(f): f.write(t)\n go(open(p)); later(lambda: go(north))",
    "def go(f):\n f.write(t)\nlater(lambda: go(open(p))); later(go)",
    "f = None\nf.write(t)",
  )

  expect with_north(script) == listed_at(2)
}

test "where either a log or the script's own antenna may come, the antenna is checked" {
  expect with_north("f = Dish() if x else open(p)\nf.write(t)")
    == "s:2: Dish.write is premature; link isn't set; call first: connect()"
  expect with_north("f = Dish().connect() if x else open(p)\nf.write(t)") == ""
  expect with_north("with Dish() if x else open(p) as f: f.write(t)") == ""
  expect with_north("import queue\n(Dish() if x else queue.Queue()).connect().write(t)")
    == listed_at(2)
}

test "an antenna that's given to the library's object is still lost" {
  expect with_north("import queue\nqueue.Queue().put(Dish())")
    == "s:2: not checked: the object is passed to put, which isn't followed"
}

const imports = "import contextlib, io, socket, sqlite3, subprocess, sys; from pathlib import Path"

test "the library's objects lead to others" {
  made = each(
    "(Path('logs') / day / (name + '.log')).open('a')",
    "Path(__file__).resolve().parent.joinpath(p).open()",
    "(Path(__file__).parents[1] / p).open()",
    "Path.home().with_suffix('.log').open()",
    "sys.stdout.buffer",
    "subprocess.Popen(p).stdin",
    "socket.socket().makefile('w')",
    "sqlite3.connect(p).cursor()",
    "io.TextIOWrapper(open(p, 'wb'))",
    "contextlib.closing(socket.socket())",
    "contextlib.nullcontext(sys.stdout)",
    "contextlib.ExitStack().enter_context(open(p))",
  )

  use = each("$.write(t)", "f = $; f.close()", "with $ as f: f.write(t)")
  expect with_north("{imports}\n{use.replace("$", made)}") == ""
}

test "the library's method names on any other object are listed, and so is a wrapped antenna" {
  script = each(
    "north.open().write(t)",
    "north.stdin.write(t)",
    "(north / p).open().write(t)",
    "with contextlib.closing(north) as d: d.write(t)",
    "with contextlib.nullcontext(north) as d: d.write(t)",
    "contextlib.ExitStack().enter_context(north).write(t)",
    "io.BufferedWriter(north).write(t)",
    "job = subprocess.Popen(p); job.stdin = north; job.stdin.write(t)",
  )

  expect with_north("{imports}\n{script}") == listed_at(2)
  expect with_north("{imports}\njob.stdout = north; sys.stdout.write(t)") == ""
}

// Each leaves `$` in a variable that's written to on line 2.
const outer_variables: List<Text> = [
  "f = $\ndef note(): f.write(t)\nnote()",
  "f = $\ndef unused(): f.write(t)",
  "f = $\nlater(lambda: f.write(t))",
  "def note(out):\n out.write(t)\nlater(lambda: note(f))\nf = $",
  "f = $\nclass Job: go = lambda self: f.write(t)",
  "f = None\ndef note(): f.write(t)\ndef start(): global f; f = $\nstart(); later(note)",
  "def start(): global f; f = $\nlater(start); f.write(t)",
  "def start(): global f; f = $\nf = open(p); later(start); f.write(t)",
  "def main():\n f = $; later(lambda: f.write(t))\nmain()",
  "def main(f):\n later(lambda: f.write(t))\nmain(open(p)); main($)\nfrom vendor import *",
  "def main():\n f = open(p); later(swap); f.write(t)\n def swap(): nonlocal f; f = $\nmain()",
  "def main():\n def go(): f.write(t)\n f = open(p); go(); f = $; later(lambda: go())",
  "async def note():\n f.write(t)\nf = open(p); start(note()); f = $",
  "def go(f, n):\n if n: go(open(p), 0); f.write(t)\ngo($, 1)",
]

test "a function may use a log from outside it, whenever it runs" {
  script = outer_variables[each(0..outer_variables.size)]
  expect with_north(script.replace("$", "open(p)")) == ""
  expect with_north(script.replace("$", "north")) == listed_at(2)
}

test "a callback's global isn't confused with another function's variable" {
  expect with_north("f = open(p); later(lambda: f.write(t))\ndef scan(f): print(f)") == ""
}

test "a parameter may be replaced by a log" {
  expect with_north("def unused(f): f = open(f); f.write(t)") == ""
}

test "a callback's use of the script's own antenna is listed, even if it may be a log" {
  expect with_north("f = Dish() if x else open(p)\nlater(lambda: f.write(t))")
    .starts_with(listed_at(2))
}

test "a log may be among the items of a list or a tuple" {
  script = each(
    "for f in (open(p), $):\n f.write(t)",
    "all = [open(p), $]\nlater(lambda: [f.write(t) for f in all])",
    "all = [$ for p in names] if x else []\nfor f in all: f.write(t)",
    "def start(): return north, $\nd, f = start(); f.write(t)",
    "def note(*all):\n for f in all: f.write(t)\nnote(open(p), $)",
    "def note(*all):\n for f in all: f.write(t); note($)\nnote(open(p))",
  )

  expect with_north(script.replace("$", "open(p)")) == ""
  expect with_north(script.replace("$", "north")) == listed_at(2)
}

test "the library gives some of its objects in tuples" {
  script = each(
    "f, address = socket.create_server(p).accept()",
    "_, f = socket.socketpair()",
    "for path in Path(p).glob('*.log'): f = path.open()",
  )

  expect with_north("{imports}\n{script}\nf.write(t)") == ""
}

test "a list that may have gained an antenna is listed" {
  start = each("all = [open(p)]", "all = [open(p)] if x else []")
  change = each(
    "all.append(north)",
    "all[0] = north",
    "fill(all)",
    "other = all; other += [north]",
    "fill([all])",
    "later(lambda: fill(all))",
  )

  expect with_north("{start}; {change}\nfor f in all: f.write(t)") == listed_at(2)
  expect with_north("def main():\n {start}; {change}; [f.write(t) for f in all]") == listed_at(2)
  expect with_north("def note(*all):\n for f in all or [open(p)]: f.write(t)") == listed_at(2)
}

test "an antenna that's unpacked beside a log isn't followed, so its call is listed" {
  expect with_north("pair = (Dish(), 1) if x else (open(p), 1)\nf, _ = pair; f.write(t)")
    .contains(listed_at(2))
}

test "a log may be a function's default, or what it returns or yields" {
  script = each(
    "def note(f=$):\n f.write(t)\nnote()",
    "def note(*, f=open(p)):\n f.write(t)\nnote(); note(f=$)",
    "f = $\ndef note(f=f): f.write(t)\nf = open(p); note()",
    "out = $ if x else None\ndef note(f=out): (f or open(p)).write(t)\nnote()",
    "def main(out):\n def note(f=out): f.write(t)\n note()\nmain($)",
    "async def start(): return $\nasync def main(): (await start()).write(t)",
    "def main():\n with start() as f: f.write(t)\n@contextmanager\ndef start(): yield $",
  )

  expect with_north(script.replace("$", "open(p)")) == ""
  expect with_north(script.replace("$", "north")).contains(listed_at(2))
  expect with_north("def note(f=open(p)):\n f.write(t)\nnote(*others)") == listed_at(2)
}

test "a helper in another file may use the library too" {
  tools = """
    import sys
    from site import north
    def start(): return open(p)
    def note(f=sys.stderr): f.write(t); sys.stdout.write(t)
    def send(f=north): f.write(t)
    spare = north if x else None
    def retry(f=spare): (f or open(p)).write(t)
    """

  others: List<(Str, Str)> = [("tools.py", tools)]
  expect with_north("from tools import *\nnote(start()); note(); send(start())", others) == ""
  expect with_north("from tools import *\nsend()", others).starts_with("tools.py:5: not checked")
  expect with_north("from tools import *\nretry()", others).starts_with("tools.py:7: not checked")
}

test "a class in the script may keep a log that it has opened" {
  rest = each(
    "  def start(self): self.f = $",
    "  f = None\n  def start(self): self.f = open(p) if x else $",
    "  def start(self): self.f = open(p)\nlog.f = $",
    "  def start(self): self.f = open(p)\nclass Other(Log):\n  def start(self): self.f = $",
  )

  script = "class Log:\n  def note(self): self.f.write(t)\n{rest}"
  expect with_north(script.replace("$", "open(p)")) == ""
  expect with_north(script.replace("$", "north")) == listed_at(2)
}

test "a log in an attribute is listed if other code may assign that too" {
  start = each(
    "class Log:\n  f = north; go = lambda self: self.f.write(t)",
    "class Log(Base):\n  def note(self): self.f.write(t)",
    "class Log(Dish):\n  def note(self): self.link.write(t)",
    "class Log:\n  def note(self): self.f.write(t)\n  def use(self, f): self.f = f",
    "class Log:\n  def note(self): (self.other if x else self.f).write(t)",
  )

  expect with_north("{start}\n  def start(self): self.f = self.link = open(p)") == listed_at(2)
}

fn with_watcher(script: Str) -> Text {
  with_north(
    "def watch(rate, f=north):\n f.write(t)\nimport sys; from threading import Thread\nlog = open(p)\n{script}"
  )
}

test "a thread's function may be passed a log" {
  expect with_watcher("Thread(target=watch, args=(1, {each("log", "sys.stderr")})).start()") == ""
}

test "a thread's function is listed if it may get something other than a log" {
  script = each(
    "Thread(target=watch, args=(log, north))",
    "Thread(target=watch, args=(log,))",
    "Thread(target=watch, args=(*rates, log))",
    "Thread(target=watch, args=(1, log)); Thread(target=watch, args=(1, north))",
    "Thread(target=watch, args=(1, log)); later(watch)",
    "later(target=watch, args=(1, log))",
  )

  expect with_watcher(script) == listed_at(2)
}

test "what only seems to be the library's is listed" {
  start = each(
    "async def get(): return north\nimport asyncio; log = await asyncio.create_task(get())",
    "log = open(p)\nglobals()['log'] = north",
    "@swapped\ndef get(): return open(p)\nlog = get()",
    "import socket; socket.socket = lambda: north\nlog = socket.socket()",
    "import builtins; builtins.open = lambda p: north\nlog = open(p)",
  )

  expect with_north("{start}\nlog.write(x)") == listed_at(start.count("\n") + 2)
}

test "an inner function's call is listed if a callback may pass it another antenna" {
  (use, name) = each(("dish.write(x)", "write"), ("with dish: pass", "__enter__"))
  script = """
    def main():
        def go(dish):
            {use}
        go(Dish().connect())
        later(lambda: go(north))
    main()
    """

  expect with_north(script) == listed_at(3).replace("write", name)
}
