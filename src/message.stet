// What branches send each other, and when.
import bytes { Bytes }
import ./agreement { Echoes }
import ./inquiry { Transcript }
import ./parity { Part }

pub type Purpose = parts | alarms | transcripts

// A chunk takes the first four rounds, and the last two only after an alarm.
pub table Round   | purpose: Purpose {
  deal            | :parts
  relay           | :parts
  alarm           | :alarms
  alarm_echo      | :alarms
  transcript      | :transcripts
  transcript_echo | :transcripts
}

pub type Message =
  | part(Part)
  | alarm(Bool)
  | alarm_echoes(Echoes<Bool>)
  | transcript(Transcript)
  | transcript_echoes(Echoes<Transcript>)

Message is Bytes

pub spec fn Message.is_spelled_by(self, wire: [u8]) -> Bool {
  opaque
  bytes.spells(wire, self)
}

pub fn Message.encode(self) -> List<u8> {
  claim @is_spelled_by(result)

  bytes.encode(self)
}

pub fn Message.decode(wire: [u8]) -> Message? {
  claim every message: Message {
    if message.is_spelled_by(wire) { result == message }
  }

  bytes.try_decode<Message>(wire)
}

pub proof fn reads_back(message: Message) { claim Message.decode(message.encode()) == message }
