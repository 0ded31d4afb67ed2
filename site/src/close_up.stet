// One printed page at a time, large enough to read.
import icons { Icon }
import extra/zoomable { Zoomable }
import widgets/dialog { Dialog }
import ./drawing { SheetSide }
import ./rules/form { Form }
import ./rules/paper { Side }

// Pages are counted from 0, as the printer gets them: a front, its back, and then the next front.
pub fn page_of(sheet_index: Int, side: Side) -> Int { sheet_index * 2 + Int(side) }

pub view CloseUp(form: Form, first_page: Int, on.close) {
  var wanted = first_page
  live count = form.sheets.size * 2
  live page = min(@wanted, @count - 1)
  live side = Side.all[@page % 2]

  <Dialog class="close-up" aria-label="Close-up" on.close={on.close()}>
    <header>
      <h2 aria-live="polite">"Sheet {@page / 2 + 1}, {@side.name}"</h2>
      <button
        class="ghost icon"
        aria-label="Previous page"
        disabled={@page == 0}
        on.click={@wanted = @page - 1}
      >
        <Icon name={icons.chevron_left}/>
      </button>
      <button
        class="ghost icon"
        aria-label="Next page"
        disabled={@page == @count - 1}
        on.click={@wanted = @page + 1}
      >
        <Icon name={icons.chevron_right}/>
      </button>
      <button class="ghost icon" aria-label="Close" on.click={on.close()}>
        <Icon name={icons.x}/>
      </button>
    </header>
    <Zoomable label="Pages" index={@page} count={@count} on.swipe={@wanted = value}>
      <SheetSide form={form} index={@page / 2} side={@side}/>
    </Zoomable>
  </Dialog>
}
