// What's known of Python's standard library. This only has what can't turn out to be an antenna, so
// it leaves out `copy.copy`, `pickle.load`, a queue's `get` and the like. README.md lists it all.

// What a name means, or what calling it returns. A function counts as an object too.
pub type Gives =
  | object
  | objects   // They're the items of a tuple or an iterator.
  | argument  // It's the first argument or wraps it, and so is only the library's if that is.

// `name` is a full name, such as `socket.socket`.
pub fn given_by(name: Str) -> Gives? {
  (module, some(member)) = name.cut_last('.') else return none
  if objects_in(module).words().has(member) { return :object }
  if name is "asyncio.open_connection" | "multiprocessing.Pipe" | "socket.socketpair" {
    return :objects
  }

  if wrappers_in(module).words().has(member) { :argument } else { none }
}

// Whether a call of one of those names has to be awaited to give its objects.
pub fn is_coroutine(name: Str) -> Bool {
  name.ends_with("open_connection") or name.contains("create_subprocess_")
}

table objects_in(module: Str) -> Str {
  "asyncio"            => "Event Lock Queue create_task create_subprocess_exec create_subprocess_shell"
  "builtins"           => "open"
  "bz2"                => "open BZ2File"
  "codecs"             => "open"
  "concurrent.futures" => "ProcessPoolExecutor ThreadPoolExecutor"
  "configparser"       => "ConfigParser"
  "contextlib"         => "ExitStack"
  "csv"                => "DictWriter writer"
  "dbm"                => "open"
  "ftplib"             => "FTP FTP_TLS"
  "gzip"               => "open GzipFile"
  "http.client"        => "HTTPConnection HTTPSConnection"
  "io"                 => "open BytesIO FileIO StringIO"
  "logging"            => "FileHandler StreamHandler getLogger"
  "logging.handlers"   => "RotatingFileHandler SysLogHandler TimedRotatingFileHandler"
  "lzma"               => "open LZMAFile"
  "mmap"               => "mmap"
  "multiprocessing"    => "Barrier Condition Event Lock Pool Process Queue RLock Semaphore"
  "os"                 => "fdopen popen"
  "pathlib"            => "Path PosixPath WindowsPath"
  "queue"              => "LifoQueue PriorityQueue Queue SimpleQueue"
  "sched"              => "scheduler"
  "selectors"          => "DefaultSelector"
  "shelve"             => "open"
  "smtplib"            => "SMTP SMTP_SSL"
  "socket"             => "create_connection create_server fromfd socket"
  "sqlite3"            => "Connection connect"
  "ssl"                => "SSLContext create_default_context"
  "subprocess"         => "Popen"
  "sys"                => "stdin stdout stderr __stdin__ __stdout__ __stderr__"
  "tarfile"            => "open TarFile"
  "telnetlib"          => "Telnet"
  "tempfile"           => "NamedTemporaryFile SpooledTemporaryFile TemporaryDirectory TemporaryFile"
  "threading"          => "Barrier Condition Event Lock RLock Semaphore Thread Timer"
  "urllib.request"     => "urlopen"
  "wave"               => "open"
  "zipfile"            => "ZipFile"
  else                 => ""
}

table wrappers_in(module: Str) -> Str {
  "contextlib" => "closing nullcontext"
  "io"         => "BufferedReader BufferedWriter TextIOWrapper"
  else         => ""
}

// What a method of one of those objects returns.
pub table returned_by(method: Str) -> Gives? {
  "__enter__" or "__aenter__" or "open" or "extractfile" => :object
  "makefile" or "dup" or "wrap_socket" or "getresponse" or "submit" => :object
  "cursor" or "execute" or "executemany" or "executescript" => :object
  "home" or "cwd" or "joinpath" or "resolve" or "absolute" or "expanduser" => :object
  "with_name" or "with_stem" or "with_suffix" => :object
  "accept" or "glob" or "rglob" or "iterdir"  => :objects
  "enter_context"                             => :argument
  else                                        => none
}

// Whether an attribute of one of those objects is another.
pub fn is_part(attribute: Str) -> Bool {
  attribute is "stdin" | "stdout" | "stderr" | "buffer" | "parent" | "parents"
}
