// The label that says what has been merged into an item. A mark for the item is for those too.
import locale
import ../../share/isolating { quoted }
import ../../share/items { Item }

pub view CoversLabel(item: Item) {
  if not item.absorbed.is_empty() {
    <small class="also-covers">
      "Also covers {locale.list(item.absorbed.map(it => quoted(it.title)))}"
    </small>
  }
}
