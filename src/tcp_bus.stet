// A bus that's reached over TCP. A request and its reply are each a line that starts with the
// step's number and the instrument, so a late or repeated reply can't pass for the next step's.
import error
import net
import settings
import streams
import tasks
import ./bus { Answer, Bus, Loss }
import ./passphrases { Passphrase }
import ./replies { Reply }

// Firmware that sends without ever ending its line would otherwise use up the memory.
const max_reply_bytes = 256 * 1024 * 1024

pub type TcpBus { connection: net.Conn, lines: streams.LineReader, timeout: Duration }

pub fn TcpBus.connect(address: settings.Peer, timeout: Duration) -> TcpBus {
  connection = net.connect_within(address.host, address.port, timeout)
  TcpBus { connection, lines: streams.LineReader.new_fail_fast(max_reply_bytes), timeout }
}

// Whether the request was written, and the one line that was read after it is this reply.
spec fn came_in_reply(step: Int, instrument: Str, fields: [u8]) -> Bool {
  header = "{step} {instrument}".bytes
  net.Conn.add returned _
    and net.Conn.next_line.calls.size == 1
    and any net.Conn.next_line(_, lines, allows_unfinished) returned true {
      not allows_unfinished
        and (lines.line() == header + " ".bytes + fields
          or (lines.line() == header and fields.size == 0))
    }
}

// Each operation writes its step once, as one line, and only then reads the reply.
pub TcpBus is Bus {
  fn unlock(edit self, step: Int, instrument: Str, passphrase: Passphrase) -> Bus.unlock {
    claim before net.Conn.add(_, line) {
      net.Conn.add never called
        and line == "{step} {instrument} UNLOCK {passphrases.text_of(passphrase)}\n".bytes
    }

    claim before net.Conn.next_line(_, _, _) { net.Conn.add returned _ }
    claim if result is :ok(:reply(fields)) { came_in_reply(step, instrument, fields) }
    claim if result is :ok(:reply(fields)) {
      fields != "UNLOCK ".bytes + passphrases.text_of(passphrase).bytes
    }

    header = "{step} {instrument}"
    answer =
      @exchange(header, connection => passphrases.send_unlock(connection, header, passphrase))
    is_echo = answer is :reply(fields) and passphrases.is_unlock_with(passphrase, fields)
    :ok(if is_echo { :lost(:echoed) } else { answer })
  }

  fn command(edit self, step: Int, instrument: Str, text: Str) -> Bus.command {
    claim before net.Conn.add(_, line) {
      net.Conn.add never called and line == "{step} {instrument} {text}\n".bytes
    }

    claim before net.Conn.next_line(_, _, _) { net.Conn.add returned _ }
    claim if result is :ok(:reply(fields)) { came_in_reply(step, instrument, fields) }

    // An echo is never taken for the reply, unless it reads as one, as `volts=5` does.
    claim if result is :ok(:reply(fields)) and fields == text.bytes {
      Reply.parse(fields) is not none
    }

    header = "{step} {instrument}"
    answer = @exchange(header, connection => connection.add("{header} {text}\n"))
    is_echo = answer is :reply(fields) and fields == text.bytes and Reply.parse(fields) is none
    :ok(if is_echo { :lost(:echoed) } else { answer })
  }
}

fn TcpBus.exchange(edit self, header: Str, send: fn(net.Conn) fails error.Error) -> Answer {
  timeout = @timeout
  has_line = tasks.limit_waits(timeout, () => {
    send(@connection)
    @connection.next_line(edit @lines)
  }) catch e {
    return :lost(loss_from(e.cause))
  }

  if not has_line { return :lost(:broken) }
  if fields_after(header, @lines.line()) is some(fields) {
    :reply(fields)
  } else {
    :lost(:out_of_turn)
  }
}

fn fields_after(header: Str, line: [u8]) -> [u8]? {
  from line

  rest = try line.strip_prefix(header)
  if rest.is_empty() { rest } else { rest.strip_prefix(" ") }
}

fn loss_from(cause: error.Cause) -> Loss {
  match cause {
    :timed_out | :stopped => :timed_out
    :long_line(_) => :too_long
    else => :broken
  }
}
