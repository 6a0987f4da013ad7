// Ice Cream Cart Politics: where on a beach would a cart win a vote?
import icons { Icon }
import ./views/count { Count }
import ./views/rule_picker { RulePicker }
import ./views/stage { Stage }

view Page() {
  <main>
    <header class="masthead">
      <span class="logo"><Icon name={icons.ice_cream_cone}/></span>
      <hgroup>
        <h1>"Ice Cream Cart Politics"</h1>
        <p>"Everyone votes for the nearest cart. Where should a cart stand to win?"</p>
      </hgroup>
    </header>
    <section class="stage" aria-label="Beach"><Stage/></section>
    <aside>
      <RulePicker/>
      <Count/>
    </aside>
  </main>
}
