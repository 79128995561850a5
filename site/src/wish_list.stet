// Her list of wishes, which keeps its gold stars from one visit to the next.
import json { Json }
import storage
import ./art/felt
import ./rules/news { Event }
import ./rules/wishes { Wish }

data Stickers { granted: List<Wish> = [] }
Stickers is Json

live stickers = storage.slot("wishes", Stickers {})

pub fn hear(event: Event) {
  for wish in Wish.all {
    if wishes.grants(event, wish) and not @stickers.value.granted.has(wish) {
      @stickers.change(it => it.granted.push(wish))
    }
  }
}

pub view WishList() {
  <section class="note wishes">
    <h2>"Pip’s wishes"</h2>
    <ul>
      for wish in Wish.all {
        is_granted = @stickers.value.granted.has(wish)
        <li class.granted={is_granted}>
          <svg
            viewBox="-12 -12 24 24"
            role="img"
            aria-label={if is_granted { "Done" } else { "Not yet" }}
          >
            <path d={felt.star(10.5, Int(wish))}/>
          </svg>
          <span>{wish.words}</span>
        </li>
      }
    </ul>
  </section>
}
