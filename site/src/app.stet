import widgets/toasts
import ./views/outline { Outline }
import ./views/side_view { CarriedTag }
import ./views/tally { Tally }
import ./views/tryout { Tryout }

view Page() {
  <div class="page light">
    <header>
      <img src="/icon.svg" alt="" width="52" height="52"/>
      <hgroup>
        <h1>"What's in the Way"</h1>
        <p>"Star what the next job needs. Then drag boxes until there's less to lift."</p>
      </hgroup>
    </header>
    <aside aria-label="What to lift"><Tally/><Tryout/></aside>
    <main><Outline/></main>
    <CarriedTag/>
    <toasts.ToastList/>
  </div>
}
