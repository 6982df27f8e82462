// Writes mono, 16-bit WAV files.
import ./sound { rate }

pub fn encode(samples: [F64]) -> List<u8> {
  claim result.size == 44 + 2 * samples.size

  var file = List<u8>()
  file.extend("RIFF")
  file.put_le32(u32(36 + 2 * samples.size))
  file.extend("WAVEfmt ")
  file.put_le32(16)  // The size of the six fields that follow.
  file.put_le16(1)   // Plain PCM.
  file.put_le16(1)   // Channels.
  file.put_le32(rate)
  file.put_le32(2 * rate)  // Bytes a second.
  file.put_le16(2)         // Bytes a sample.
  file.put_le16(16)        // Bits a sample.
  file.extend("data")
  file.put_le32(u32(2 * samples.size))
  for sample in samples {
    level = (sample * 32767.0).round().to_int(-32767, 32767) else panic("nothing clips")
    file.put_le16(u16.wrap(level))
  }

  file
}
