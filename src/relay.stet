// Sends a message through an SMTP relay, over a connection of its own.
import error
import net { Net }
import settings
import smtp
import tasks
import tls

const reply_timeout = 1m

// For writing all of a message but its end, which may be large.
const body_timeout = 10m

// The relay already has the message by then, so it gets the ten minutes that RFC 5321 advises.
const confirmation_timeout = 10m

// A relay's system may put off acknowledging its last packet, which is at most this large.
const max_packet_bytes = 65_536

// RFC 5321's limit on a line of a reply.
const max_reply_bytes = 512

// How a message can fail. Only after `unconfirmed` may the relay have taken it.
pub type Problem = unavailable | refused | unconfirmed
pub data SendError { problem: Problem, reason: Text }

pub data Login { user: Text, password: settings.Secret }
pub data Relay { address: settings.Peer, login: Login? }

// Only a relay on this machine that needs no password is spoken to in the clear.
fn client_options(host: Str, port: Int, has_login: Bool) -> smtp.Options {
  smtp.Options {
    start_tls: if net.is_loopback(host) and not has_login { :never } else { :required },
    implicit_tls: port == 465,
    sign_in: if has_login { :password } else { :never },
  }
}

// A connection on which the relay has agreed to take a message.
pub unique type Transfer { connection: net.Conn, client: smtp.Client }

// Gets as far as the relay asking for the message. Nothing is sent unless `finish` follows.
pub fn Relay.begin(self, sender: smtp.Address, to: smtp.Address) -> Transfer {
  claim before smtp.Client.new(_, from, recipients, _) { from == sender and recipients == [to] }
  claim smtp.Client.write_data never called

  connection = net.connect(@address.host, @address.port) catch e {
    fail SendError { problem: :unavailable, reason: "can't connect to {e.detail()}" }
  }

  options = client_options(@address.host, @address.port.number(), @login is not none)
  client = smtp.Client.new("[127.0.0.1]", sender, [to], options)
    else panic("the host name is valid, and there's a recipient")
  var transfer = Transfer { connection, client }
  transfer.negotiate(self, options.implicit_tls) catch e {
    // Turning an envelope down, or hanging up on it, refuses that message alone. An earlier failure
    // or a silent relay would be the same for any message.
    has_timed_out = e is error.Error(lost) and lost.cause is :timed_out
    is_refusal = transfer.client.has_sent_mail_command and not has_timed_out
    reason = match e {
      smtp.Failure(failure) => transfer.explain(failure)
      // With pipelining, the relay may have said why in a reply that the client hasn't acted on.
      error.Error(_) if is_refusal and transfer.client.code >= 400 => transfer.explain(:refused)
      error.Error(lost) => "{lost.detail()}"
    }

    fail SendError { problem: if is_refusal { :refused } else { :unavailable }, reason }
  }

  transfer
}

// Secures the connection, signs in and gives the envelope. Returns once the relay asks for the
// text.
fn Transfer.negotiate(edit self, relay: Relay, is_tls_implicit: Bool) {
  if is_tls_implicit { @secure(relay.address.host) }
  var out = List<u8>()
  loop {
    var step = @exchange(out, reply_timeout)
    out.clear()
    if step is :start_tls {
      @secure(relay.address.host)
      step = @client.confirm_tls(edit out)
    } else if step is :sign_in {
      login = relay.login else panic("the client only signs in if there's a login")
      step = @client.sign_in(login.user, login.password.expose(), edit out)
    }

    if step is :failed(failure) { fail failure }
    if step is not :need_input { return }
  }
}

fn Transfer.secure(self, host: net.Host) {
  outcome = Tls.connect(@connection, host, [], none, none)
  if outcome is not :secured {
    fail error.other("TLS failed: {tls.describe_connect(outcome)}")
  }
}

// Returns once the relay has confirmed that it took the message.
pub fn Transfer.finish(take self, message: Str) {
  claim before smtp.Client.write_data(_, chunk, _) { chunk == message }
  claim smtp.Client.write_data.calls.size == 1
  claim if succeeds { last smtp.Client.read returned :sent }

  // A message can't have arrived without its end. Once that may have been sent, only the relay's
  // own refusal shows that it didn't.
  claim never fails SendError { problem: :unavailable, .. }
  claim if fails SendError { problem: :refused, .. } {
    smtp.Client.end_data never called or last smtp.Client.read returned :failed(_)
  }

  // Any failure before the end is a refusal, and the end is only sent to a relay that's still
  // there.
  claim if smtp.Client.end_data never called { fails SendError { problem: :refused, .. } }
  claim before smtp.Client.end_data(_, _) { Transfer.send_body returned true }

  var out = List<u8>()
  if not @client.write_data(message, edit out) { panic("the relay has asked for the message") }
  if not @send_body(out) { fail SendError { problem: :refused, reason: @explain_cut() } }

  out.clear()
  _ = @client.end_data(edit out)

  // If the relay has only just hung up, its answer can still be read.
  @connection.add(out) catch _ {}
  step = @exchange([], confirmation_timeout) catch e {
    fail SendError { problem: :unconfirmed, reason: "{e.detail()}" }
  }

  if step is :failed(failure) {
    is_refusal = @client.to_error(failure, true).had_no_effect()
    problem: Problem = if is_refusal { :refused } else { :unconfirmed }
    fail SendError { problem, reason: @explain(failure) }
  }

  if step is not :sent {
    panic("with one recipient, a message is either sent or failed")
  }
}

// Writes all of a message but its end, and returns whether the relay is still waiting for more. A
// write only fills this machine's buffers, which can hold megabytes, so it also waits for those.
fn Transfer.send_body(self, body: [u8]) -> Bool {
  tasks.limit_waits(body_timeout, () => {
    @connection.add(body) catch _ { return false }
    while net.read_would_block(@connection) {
      if Net.unacked_bytes(@connection) <= max_packet_bytes { return true }
      if tasks.sleep(1ms) is not :woke { break }
    }

    false
  })
}

// Returns why the relay didn't wait for a message's end, in its own words if they can be read.
fn Transfer.explain_cut(edit self) -> Text {
  var answer = List<u8>(), out = List<u8>()
  tasks.limit_waits(reply_timeout, () => {
    while not answer.has('\n') and answer.size < max_reply_bytes {
      answer += @connection.next() else break
    }
  }) catch _ {}

  if not answer.is_empty() and @client.read(answer, edit out) is :failed(failure) {
    @explain(failure)
  } else {
    "the relay stopped taking the message before its end"
  }
}

fn Transfer.explain(self, failure: smtp.Failure) -> Text {
  match failure {
    // The text of this reply may repeat the password.
    :refused if @client.stage() is :sign_in => "the relay answered {@client.code} to the login"
    :refused => "the relay answered {@client.code} {@client.last_reply_text}"
    :malformed => "the relay's answer isn't SMTP"
    :no_tls => "the relay doesn't offer TLS"
    :no_auth_method => "the relay doesn't take a password"
    :no_eight_bit | :no_utf8 | :wrong_state => panic("messages are ASCII, and steps are in order")
  }
}

// Writes `first`, and talks with the relay until the client needs something other than its replies.
fn Transfer.exchange(edit self, first: [u8], timeout: Duration) -> smtp.Step {
  tasks.limit_waits(timeout, () => {
    var out = copy first, step = smtp.Step.need_input
    while step is :need_input {
      if not out.is_empty() { @connection.add(out) }
      out.clear()
      reply = @connection.next() else fail error.other("the relay closed the connection")
      step = @client.read(reply, edit out)
    }

    // All that can be left is QUIT, and losing that doesn't change what became of the message.
    if not out.is_empty() {
      @connection.add(out) catch _ {}
    }

    step
  })
}

test "mail for another machine, and any password, needs TLS" {
  expect client_options("localhost", 25, false).start_tls is :never
  expect client_options("localhost", 25, true).start_tls is :required
  expect client_options("mail.x.test", 587, each(false, true)).start_tls is :required
  expect client_options("mail.x.test", 465, true).implicit_tls
  expect not client_options("mail.x.test", 587, true).implicit_tls
}
