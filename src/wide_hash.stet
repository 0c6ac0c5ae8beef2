// A hash that's as hard to forge as SHA-256, and over twice as fast with AVX-512. It deals a text's
// words out to 16 SHA-256 hashes, which run side by side, and then hashes what they come to.
import sha256 { Sha256 }
import cpu/simd512

pub type Digest = [u8; 32]

const lane_count = 16
const stripe_size = 64 * lane_count  // A block for each lane.

// One word of each lane.
type Words = [u32; lane_count]

// These are from FIPS 180-4.
const first_state: [u32; 8] = [
  0x6a09_e667, 0xbb67_ae85, 0x3c6e_f372, 0xa54f_f53a, 0x510e_527f, 0x9b05_688c, 0x1f83_d9ab,
  0x5be0_cd19,
]

const round_constants: [u32; 64] = [
  0x428a_2f98, 0x7137_4491, 0xb5c0_fbcf, 0xe9b5_dba5, 0x3956_c25b, 0x59f1_11f1, 0x923f_82a4,
  0xab1c_5ed5, 0xd807_aa98, 0x1283_5b01, 0x2431_85be, 0x550c_7dc3, 0x72be_5d74, 0x80de_b1fe,
  0x9bdc_06a7, 0xc19b_f174, 0xe49b_69c1, 0xefbe_4786, 0x0fc1_9dc6, 0x240c_a1cc, 0x2de9_2c6f,
  0x4a74_84aa, 0x5cb0_a9dc, 0x76f9_88da, 0x983e_5152, 0xa831_c66d, 0xb003_27c8, 0xbf59_7fc7,
  0xc6e0_0bf3, 0xd5a7_9147, 0x06ca_6351, 0x1429_2967, 0x27b7_0a85, 0x2e1b_2138, 0x4d2c_6dfc,
  0x5338_0d13, 0x650a_7354, 0x766a_0abb, 0x81c2_c92e, 0x9272_2c85, 0xa2bf_e8a1, 0xa81a_664b,
  0xc24b_8b70, 0xc76c_51a3, 0xd192_e819, 0xd699_0624, 0xf40e_3585, 0x106a_a070, 0x19a4_c116,
  0x1e37_6c08, 0x2748_774c, 0x34b0_bcb5, 0x391c_0cb3, 0x4ed8_aa4a, 0x5b9c_ca4f, 0x682e_6ff3,
  0x748f_82ee, 0x78a5_636f, 0x84c8_7814, 0x8cc7_0208, 0x90be_fffa, 0xa450_6ceb, 0xbef9_a3f7,
  0xc671_78f2,
]

// The size is hashed too, so the lanes need no padding.
pub fn digest_of(text: [u8]) -> Digest {
  striped = text.size - text.size % stripe_size
  var hash = Sha256.new()
  hash.add(u64(text.size).le_bytes())
  if striped > 0 {
    var states = [u8(0); 32 * lane_count]
    for i, words in lane_states(text[..striped]) {
      for lane, word in words { states.store_le32(4 * (i * lane_count + lane), word) }
    }

    hash.add(states)
  }

  hash.digest_with(text[striped..])
}

// Each lane's state after its share of the stripes, which is every 16th little-endian word.
simd fn lane_states(stripes: [u8]) -> [Words; 8] {
  simd512.enable()
  var states = [[u32(0); lane_count]; 8], schedule = [[u32(0); lane_count]; 16]
  for i in 0..8 { states[i] = [first_state[i]; lane_count] }
  for k in 0..stripes.size / stripe_size {
    stripe = stripes.chunk(k, stripe_size)
    for t in 0..16 {
      for lane in 0..lane_count {
        schedule[t][lane] = stripe.load_le32(4 * (t * lane_count + lane))
      }
    }

    var working = copy states
    for t in 0..64 {
      if t >= 16 { extend_schedule(edit schedule, t) }
      mix(edit working, t, schedule[t % 16])
    }

    for i in 0..8 {
      for lane in 0..lane_count { states[i][lane] +%= working[i][lane] }
    }
  }

  states
}

// Puts round t's word in place of the one from 16 rounds before.
inline fn extend_schedule(edit schedule: [Words; 16], t: Int) {
  for lane in 0..lane_count {
    (x, y) = (schedule[(t + 1) % 16][lane], schedule[(t + 14) % 16][lane])
    schedule[t % 16][lane] +%= (x.rotate_right(7) ^ x.rotate_right(18) ^ (x >> 3))
      +% (y.rotate_right(17) ^ y.rotate_right(19) ^ (y >> 10))
      +% schedule[(t + 9) % 16][lane]
  }
}

// One round. The standard moves its variables a to h along, but here they stay and their names
// move.
inline fn mix(edit rows: [Words; 8], t: Int, words: Words) {
  for lane in 0..lane_count {
    (a, b, c) = (rows[(64 - t) % 8][lane], rows[(65 - t) % 8][lane], rows[(66 - t) % 8][lane])
    (e, f, g) = (rows[(68 - t) % 8][lane], rows[(69 - t) % 8][lane], rows[(70 - t) % 8][lane])
    sum = rows[(71 - t) % 8][lane]
      +% (e.rotate_right(6) ^ e.rotate_right(11) ^ e.rotate_right(25))
      +% (g ^ (e & (f ^ g)))
      +% round_constants[t]
      +% words[lane]
    rows[(67 - t) % 8][lane] +%= sum
    rows[(71 - t) % 8][lane] = sum
      +% (a.rotate_right(2) ^ a.rotate_right(13) ^ a.rotate_right(22))
      +% ((a & b) | (c & (a | b)))
  }
}
