// The score, once the tower has come down.
import ./newspaper { save_front_page }
import ./play
import ./playbill { raise_curtain }
import ./press/story { verdict }
import ./reviews { Marks }
import ./saved
import ./words { meters }

pub view Result() {
  <section class="placard result">
    <div role="status">
      <p class="eyebrow">"Still standing"</p>
      <p class="height">{meters(play.show.height)}</p>
      <p class="verdict">{verdict(play.show.height_at_sixty, play.show.height)}</p>
    </div>
    <div>
      <p>"Before the leap: {meters(play.show.height_at_sixty)}"</p>
      if play.is_new_best {
        <p class="eyebrow">"A new house record!"</p>
      } else if saved.best(play.show.kind) > 0 {
        <p>"House record: {meters(saved.best(play.show.kind))}"</p>
      }
    </div>
    if play.is_opening_night { <Marks/> }
    <div class="exits">
      <button class="primary" autofocus on.click={raise_curtain(play.show.kind)}>"Encore"</button>
      <button on.click={await save_front_page()}>"Save the front page"</button>
      <button on.click={play.return_to_playbill()}>"Playbill"</button>
    </div>
  </section>
}
