// What branches send each other, and when.
import bytes { Bytes }
import ./agreement { Echoes }
import ./inquiry { Transcript }
import ./parity { Part, PartCount }

pub type Purpose = parts | alarms | transcripts

// A chunk takes the first four rounds, and the last two only after an alarm.
pub table Round   | purpose: Purpose {
  deal            | :parts
  relay           | :parts
  alarm           | :alarms
  alarm_echo      | :alarms
  transcript      | :transcripts
  transcript_echo | :transcripts
}

pub type Message =
  | part(Part)
  | alarm(Bool)
  | alarm_echoes(Echoes<Bool>)
  | transcript(Transcript)
  | transcript_echoes(Echoes<Transcript>)

Message is Bytes

// It carries nothing larger than a true part or a true transcript of a chunk of this size.
pub spec fn Message.fits(self, chunk_size: Size, part_count: PartCount) -> Bool {
  match self {
    :part(part) => part.size <= parity.part_size(chunk_size, part_count)
    :alarm(_) | :alarm_echoes(_) => true
    :transcript(transcript) => transcript.fits(chunk_size, part_count)
    :transcript_echoes(echoes) => every echo in echoes {
      if echo is some(transcript) { transcript.fits(chunk_size, part_count) }
    }
  }
}

pub spec fn Message.is_spelled_by(self, wire: [u8]) -> Bool {
  opaque
  bytes.spells(wire, self)
}

pub fn Message.encode(self) -> List<u8> {
  claim @is_spelled_by(result)

  bytes.encode(self)
}

pub fn Message.decode(wire: [u8]) -> Message? {
  claim every message: Message {
    if message.is_spelled_by(wire) { result == message }
  }

  bytes.try_decode<Message>(wire)
}

pub proof fn reads_back(message: Message) { claim Message.decode(message.encode()) == message }
