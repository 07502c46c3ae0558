// Sends a message through an SMTP relay, over a connection of its own.
import error
import net
import settings
import smtp
import tasks

const reply_timeout = 1m

// The relay already has the message by then, so it gets the ten minutes that RFC 5321 advises.
const confirmation_timeout = 10m

// How a message can fail. Only after `unconfirmed` may the relay have taken it.
pub type Problem = unavailable | refused | unconfirmed
pub data SendError { problem: Problem, reason: Text }

pub type Relay { address: settings.Peer }

pub fn Relay.new(address: settings.Peer) -> Relay { Relay { address } }

// A connection on which the relay has agreed to take a message.
pub unique type Transfer { connection: net.Conn, client: smtp.Client }

// Gets as far as the relay asking for the message. Nothing is sent unless `finish` follows.
pub fn Relay.begin(self, sender: smtp.Address, to: smtp.Address) -> Transfer {
  connection = net.connect(@address.host, @address.port) catch e {
    fail SendError { problem: :unavailable, reason: "can't connect to {e.detail()}" }
  }

  client = smtp.Client.new("[127.0.0.1]", sender, [to], smtp.Options { start_tls: :never })
    else panic("the host name is valid, and there's a recipient")
  var transfer = Transfer { connection, client }
  step = transfer.exchange([], reply_timeout) catch e {
    fail SendError { problem: :unavailable, reason: "{e.detail()}" }
  }

  if step is :failed(failure) {
    // A refusal before the envelope would be the same for any message.
    problem: Problem = if transfer.client.has_sent_mail_command { :refused } else { :unavailable }
    fail SendError { problem, reason: transfer.explain(failure) }
  }

  transfer
}

// Returns once the relay has confirmed that it took the message.
pub fn Transfer.finish(take self, message: Str) {
  var out = List<u8>()
  if not @client.write_data(message, edit out) { panic("the relay has asked for the message") }
  _ = @client.end_data(edit out)
  step = @exchange(out, confirmation_timeout) catch e {
    fail SendError { problem: :unconfirmed, reason: "{e.detail()}" }
  }

  if step is :failed(failure) {
    is_refusal = @client.to_error(failure, true).had_no_effect()
    problem: Problem = if is_refusal { :refused } else { :unconfirmed }
    fail SendError { problem, reason: @explain(failure) }
  }
}

fn Transfer.explain(self, failure: smtp.Failure) -> Text {
  match failure {
    :refused => "the relay answered {@client.code} {@client.last_reply_text}"
    :malformed => "the relay's answer isn't SMTP"
    :no_tls => "the relay doesn't offer TLS"
    :no_auth_method => "the relay doesn't take a password"
    :no_eight_bit | :no_utf8 | :wrong_state => panic("messages are ASCII, and steps are in order")
  }
}

// Writes `first`, and talks with the relay until the client needs something other than its replies.
fn Transfer.exchange(edit self, first: [u8], timeout: Duration) -> smtp.Step {
  tasks.limit_waits(timeout, () => {
    var out = copy first, step = smtp.Step.need_input
    while step is :need_input {
      if not out.is_empty() { @connection.add(out) }
      out.clear()
      reply = @connection.next() else fail error.other("the relay closed the connection")
      step = @client.read(reply, edit out)
    }

    // All that can be left is QUIT, and losing that doesn't change what became of the message.
    if not out.is_empty() {
      @connection.add(out) catch _ {}
    }

    step
  })
}
