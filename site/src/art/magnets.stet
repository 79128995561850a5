// Words spelled out in alphabet magnets.
import ./felt
import ./lettering

const colors = [
  felt.red,
  felt.yellow,
  felt.turquoise,
  felt.pink,
  felt.lime,
  felt.orange,
  felt.purple,
]

pub view Magnets(words: Str) {
  <span class="sr-only">{words}</span>
  for i, byte in words.bytes key i {
    letter = lettering.write("{Char(byte)}")
    width = letter.width + 6.0
    <svg
      viewBox="{-width / 2.0} -11 {width} 22"
      style.width="{width / 22.0}em"
      style.rotate="{felt.jitter(i + 4) * 9.0}deg"
      aria-hidden="true"
    >
      <path d={letter.path} stroke={felt.ink} stroke-width="5.2" transform="translate(0.2 0.5)"/>
      <path d={letter.path} stroke={colors[i % colors.size]} stroke-width="3"/>
    </svg>
  }
}
