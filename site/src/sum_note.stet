// The note that shows where her height came from.
import ./rules/sum { Sum }

fn signed(hands: Int) -> Text {
  if hands < 0 { "− {-hands}" } else { "+ {hands}" }
}

pub view SumNote(sum: Sum, pushes: Int) {
  <section class="note sum">
    <h2>"Her height, in hands"</h2>
    <dl>
      <div><dt>"To begin with"</dt><dd>"{sum.start}"</dd></div>
      <div>
        <dt>{pushes.with_noun("small push", "small pushes")}</dt><dd>{signed(sum.pushed)}</dd>
      </div>
      <div><dt>"Your rope and sky"</dt><dd>{signed(sum.adjusted)}</dd></div>
      <div><dt>"Air and bumps"</dt><dd>"− {sum.lost}"</dd></div>
      <div><dt>"She can reach"</dt><dd>"{sum.reach}"</dd></div>
    </dl>
  </section>
}
