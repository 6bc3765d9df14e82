import bytes { Bytes }
import json { Json }
import pipelining { Message, QuestionId }

type Request = open(Text) | list

Request is Json, Bytes

test "a message reads back from JSON and from bytes" (message: Message<Request>) {
  expect json.try_decode<Message<Request>>(json.encode(message)) == message
  expect bytes.try_decode<Message<Request>>(bytes.encode(message)) == message
}

test "a pipelined call keeps its form in JSON" {
  message: Message<Request> =
    :call(QuestionId(4), :result(QuestionId(2), 0), :list, [:yours(:root)])
  text = `{"call":[4,{"result":[2,0]},"list",[{"yours":"root"}]]}`
  expect json.encode(message) == text
  expect json.try_decode<Message<Request>>(text.replace("[2,0]", "[2,-1]")) is none
}
