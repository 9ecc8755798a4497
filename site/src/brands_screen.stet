// The planners' list of the brands that the factory cooks for.
import editing { Draft }
import ../../src/brands { Brand }
import ./brand_label { BrandLabel }
import ./layout { Shell }

view BrandsScreen() at "/brands" in Shell {
  live all_brands = await Server.brands.list()

  <title>"Brands"</title>
  <header>
    <hgroup>
      <h1>"Brands"</h1>
      <p>"Who the factory cooks for. A buyer never sees any brand but their own."</p>
    </hgroup>
  </header>
  <form
    class="row"
    on.submit={
      _ = await Server.brands.add(form)
      form.reset()
    }
  >
    <div><input name="name" aria-label="New brand" placeholder="New brand" required/></div>
    <button class="primary">"Add brand"</button>
  </form>
  if @all_brands.is_empty() {
    <p class="empty">"Add each brand that you cook for, and then invite its buyer."</p>
  }
  <ul class="list">
    for brand in @all_brands { <BrandRow brand={brand}/> }
  </ul>
}

view BrandRow(brand: Brand) {
  var is_renaming = false

  <li tabindex="-1">
    if @is_renaming {
      <RenameForm brand={brand} on.close={@is_renaming = false}/>
    } else {
      <div><BrandLabel brand={brand}/></div>
      <button class="ghost" aria-label="Rename {brand.name}" on.click={@is_renaming = true}>
        "Rename"
      </button>
    }
  </li>
}

view RenameForm(brand: Brand, on.close) {
  var draft = Draft.of(brand.name)

  <form
    class="row"
    edits={edit @draft}
    key={brand.id}
    on.submit={
      await Server.brands.rename(brand.id, form)
      on.close()
    }
  >
    <div><input aria-label="Name" value={edit @draft} required autofocus/></div>
    <button class="primary">"Save"</button>
    <button type="button" on.click={on.close()}>"Cancel"</button>
  </form>
}
