// What a visitor sees, at any address, until they sign in.
import ../../share/terms { Table }
import ./pot { PotPicture }
import ./sign_in { SignInForm }

pub view Welcome() {
  <main class="welcome">
    <div class="stack">
      <div class="pots">
        <PotPicture number={4} table={Table.a}/>
        <PotPicture number={7} table={Table.a}/>
        <PotPicture number={2} table={Table.b}/>
        <PotPicture number={5} table={Table.b}/>
      </div>
      <h1>"Cooks judge the cookoff"</h1>
      <p class="lead">
        "A chili cookoff with no outside judges, where nobody can vote for their own pot."
      </p>
    </div>
    <div class="door"><SignInForm/></div>
    <HowItWorks/>
  </main>
}

pub view HowItWorks() {
  <ol class="how">
    <li>
      <strong>"Two tables, no names"</strong>
      "The host splits the cooks in two, and each pot gets a secret number."
    </li>
    <li>
      <strong>"Rank the other table"</strong>
      "You taste only the pots across the room. The best two from each table go through."
    </li>
    <li>
      <strong>"Knocked out? You're the jury"</strong>
      "Everyone who is out ranks the final four, and then the names are revealed."
    </li>
  </ol>
}
