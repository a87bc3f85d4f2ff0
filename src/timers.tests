import fake_net

with fake_net

fn connect() -> net.Socket {
  :ok(socket) = Udp.connect("127.0.0.1", 7300) else panic("there's no socket")
  socket
}

fn UdpTimers.next_name(edit self) -> Text {
  :ok(message) = @next_report() else panic("no report came")
  message.name
}

test "a timer that has gone away doesn't end the server" {
  server = net.listen_udp("127.0.0.1", 7300)
  var timers = UdpTimers(server.id())
  gone = connect()
  expect Udp.write(gone, "left 7 0 poll") is :sent
  expect timers.next_name() == "left"

  Udp.reply.answer_next(:refused)
  expect timers.reply(Reply { name: "left", sequence: 0, answer: :order(:idle), tag: none }) is :ok

  Udp.receive.answer_next(each(:refused, :timed_out))
  other = connect()
  expect Udp.write(other, "right 7 0 poll") is :sent
  expect timers.next_name() == "right"
}

test "a socket that has closed is reported, and not tried again" {
  server = net.listen_udp("127.0.0.1", 7300)
  var timers = UdpTimers(server.id())
  Udp.receive.answer_next(each(:closed, :malformed))
  expect timers.next_report() is :broken
}
