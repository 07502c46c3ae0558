// Sends a message through an SMTP relay, over a connection of its own.
import error
import net
import settings
import smtp
import tasks
import tls

const reply_timeout = 1m

// The relay already has the message by then, so it gets the ten minutes that RFC 5321 advises.
const confirmation_timeout = 10m

// How a message can fail. Only after `unconfirmed` may the relay have taken it.
pub type Problem = unavailable | refused | unconfirmed
pub data SendError { problem: Problem, reason: Text }

pub data Login { user: Text, password: settings.Secret }
pub data Relay { address: settings.Peer, login: Login? }

// Only a relay on this machine that needs no password is spoken to in the clear.
fn client_options(host: Str, port: Int, has_login: Bool) -> smtp.Options {
  smtp.Options {
    start_tls: if net.is_loopback(host) and not has_login { :never } else { :required },
    implicit_tls: port == 465,
    sign_in: if has_login { :password } else { :never },
  }
}

// A connection on which the relay has agreed to take a message.
pub unique type Transfer { connection: net.Conn, client: smtp.Client }

// Gets as far as the relay asking for the message. Nothing is sent unless `finish` follows.
pub fn Relay.begin(self, sender: smtp.Address, to: smtp.Address) -> Transfer {
  claim before smtp.Client.new(_, from, recipients, _) { from == sender and recipients == [to] }
  claim smtp.Client.write_data never called

  connection = net.connect(@address.host, @address.port) catch e {
    fail SendError { problem: :unavailable, reason: "can't connect to {e.detail()}" }
  }

  options = client_options(@address.host, @address.port.number(), @login is not none)
  client = smtp.Client.new("[127.0.0.1]", sender, [to], options)
    else panic("the host name is valid, and there's a recipient")
  var transfer = Transfer { connection, client }
  step = transfer.negotiate(self, options.implicit_tls) catch e {
    fail SendError { problem: :unavailable, reason: "{e.detail()}" }
  }

  if step is :failed(failure) {
    // A refusal before the envelope would be the same for any message.
    problem: Problem = if transfer.client.has_sent_mail_command { :refused } else { :unavailable }
    fail SendError { problem, reason: transfer.explain(failure) }
  }

  transfer
}

// Secures the connection, signs in and gives the envelope. Returns `send_body` or a failure.
fn Transfer.negotiate(edit self, relay: Relay, is_tls_implicit: Bool) -> smtp.Step {
  if is_tls_implicit { @secure(relay.address.host) }
  var out = List<u8>()
  loop {
    var step = @exchange(out, reply_timeout)
    out.clear()
    if step is :start_tls {
      @secure(relay.address.host)
      step = @client.confirm_tls(edit out)
    } else if step is :sign_in {
      login = relay.login else panic("the client only signs in if there's a login")
      step = @client.sign_in(login.user, login.password.expose(), edit out)
    }

    if step is not :need_input { return step }
  }
}

fn Transfer.secure(self, host: net.Host) {
  outcome = Tls.connect(@connection, host, [], none, none)
  if outcome is not :secured {
    fail error.other("TLS failed: {tls.describe_connect(outcome)}")
  }
}

// Returns once the relay has confirmed that it took the message.
pub fn Transfer.finish(take self, message: Str) {
  claim before smtp.Client.write_data(_, chunk, _) { chunk == message }
  claim smtp.Client.write_data.calls.size == 1
  claim if succeeds { last smtp.Client.read returned :sent }

  // Once the relay has the message, only its own refusal shows that the message wasn't sent.
  claim never fails SendError { problem: :unavailable, .. }
  claim if fails SendError { problem: :refused, .. } { last smtp.Client.read returned :failed(_) }

  var out = List<u8>()
  if not @client.write_data(message, edit out) { panic("the relay has asked for the message") }
  _ = @client.end_data(edit out)
  step = @exchange(out, confirmation_timeout) catch e {
    fail SendError { problem: :unconfirmed, reason: "{e.detail()}" }
  }

  if step is :failed(failure) {
    is_refusal = @client.to_error(failure, true).had_no_effect()
    problem: Problem = if is_refusal { :refused } else { :unconfirmed }
    fail SendError { problem, reason: @explain(failure) }
  }

  if step is not :sent {
    panic("with one recipient, a message is either sent or failed")
  }
}

fn Transfer.explain(self, failure: smtp.Failure) -> Text {
  match failure {
    // The text of this reply may repeat the password.
    :refused if @client.stage() is :sign_in => "the relay answered {@client.code} to the login"
    :refused => "the relay answered {@client.code} {@client.last_reply_text}"
    :malformed => "the relay's answer isn't SMTP"
    :no_tls => "the relay doesn't offer TLS"
    :no_auth_method => "the relay doesn't take a password"
    :no_eight_bit | :no_utf8 | :wrong_state => panic("messages are ASCII, and steps are in order")
  }
}

// Writes `first`, and talks with the relay until the client needs something other than its replies.
fn Transfer.exchange(edit self, first: [u8], timeout: Duration) -> smtp.Step {
  tasks.limit_waits(timeout, () => {
    var out = copy first, step = smtp.Step.need_input
    while step is :need_input {
      if not out.is_empty() { @connection.add(out) }
      out.clear()
      reply = @connection.next() else fail error.other("the relay closed the connection")
      step = @client.read(reply, edit out)
    }

    // All that can be left is QUIT, and losing that doesn't change what became of the message.
    if not out.is_empty() {
      @connection.add(out) catch _ {}
    }

    step
  })
}

test "mail for another machine, and any password, needs TLS" {
  expect client_options("localhost", 25, false).start_tls is :never
  expect client_options("localhost", 25, true).start_tls is :required
  expect client_options("mail.x.test", 587, each(false, true)).start_tls is :required
  expect client_options("mail.x.test", 465, true).implicit_tls
  expect not client_options("mail.x.test", 587, true).implicit_tls
}
