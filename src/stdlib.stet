// What's known of Python's standard library. This only has what can't turn out to be an antenna, so
// it leaves out `copy.copy`, `pickle.load`, a queue's `get` and the like. README.md lists it all.

// What a name means, or what calling it returns. A function counts as an object too.
pub type Gives = object

// `name` is a full name, such as `socket.socket`.
pub fn given_by(name: Str) -> Gives? {
  (module, some(member)) = name.cut_last('.') else return none
  given_by_module(module, member)
}

table given_by_module(module: Str, name: Str) -> Gives? {
  "builtins" or "codecs" or "dbm" or "shelve" or "tarfile" or "wave" | "open"          => :object
  "bz2" or "gzip" or "lzma"                 | "open" or "BZ2File" or "GzipFile" or "LZMAFile" => :object
  "io"                                      | "open" or "FileIO" or "StringIO" or "BytesIO" => :object
  "os"                                      | "fdopen" or "popen"                      => :object
  "sys"                                     | "stdin" or "stdout" or "stderr" or "__stdin__" or "__stdout__" or "__stderr__" => :object
  "pathlib"                                 | "Path" or "PosixPath" or "WindowsPath"   => :object
  "tempfile"                                | "TemporaryFile" or "NamedTemporaryFile" or "SpooledTemporaryFile" => :object
  "tempfile"                                | "TemporaryDirectory"                     => :object
  "zipfile"                                 | "ZipFile"                                => :object
  "tarfile"                                 | "TarFile"                                => :object
  "mmap"                                    | "mmap"                                   => :object
  "csv"                                     | "writer" or "DictWriter"                 => :object
  "configparser"                            | "ConfigParser"                           => :object
  "logging"                                 | "getLogger" or "FileHandler" or "StreamHandler" => :object
  "logging.handlers"                        | "RotatingFileHandler" or "TimedRotatingFileHandler" => :object
  "logging.handlers"                        | "SysLogHandler"                          => :object
  "socket"                                  | "socket" or "create_connection" or "create_server" or "fromfd" => :object
  "ssl"                                     | "SSLContext" or "create_default_context" => :object
  "selectors"                               | "DefaultSelector"                        => :object
  "http.client"                             | "HTTPConnection" or "HTTPSConnection"    => :object
  "urllib.request"                          | "urlopen"                                => :object
  "ftplib"                                  | "FTP" or "FTP_TLS"                       => :object
  "smtplib"                                 | "SMTP" or "SMTP_SSL"                     => :object
  "telnetlib"                               | "Telnet"                                 => :object
  "threading"                               | "Thread" or "Timer"                      => :object
  "threading" or "multiprocessing" or "asyncio" | "Lock" or "Event" or "Condition"     => :object
  "threading" or "multiprocessing" or "asyncio" | "Semaphore" or "Barrier"             => :object
  "threading" or "multiprocessing"          | "RLock"                                  => :object
  "queue" or "multiprocessing" or "asyncio" | "Queue"                                  => :object
  "queue"                                   | "SimpleQueue" or "LifoQueue" or "PriorityQueue" => :object
  "multiprocessing"                         | "Process" or "Pool"                      => :object
  "concurrent.futures"                      | "ThreadPoolExecutor" or "ProcessPoolExecutor" => :object
  "asyncio"                                 | "create_task" or "create_subprocess_exec" or "create_subprocess_shell" => :object
  "subprocess"                              | "Popen"                                  => :object
  "sched"                                   | "scheduler"                              => :object
  "sqlite3"                                 | "connect" or "Connection"                => :object
  _                                         | _                                        => none
}

// What a method of one of those objects returns.
pub table returned_by(method: Str) -> Gives? {
  "__enter__" or "__aenter__" or "open" => :object
  else                                  => none
}
