// Passages to try the page with. Each has phrases that are easy to mistake for one another.

pub table Sample | title: Str           | body: Str {
  toast          | "A wedding toast"    | wedding_toast
  poem           | "Stopping by Woods"  | snowy_evening
  speech         | "Gettysburg Address" | gettysburg
}

const wedding_toast = """
  Good evening. I’m Theo, Nora’s little brother.
  When we were small, she was the one who checked under my bed for monsters.
  She charged a dime a visit.
  When I left home, she was the one who drove all night with a pot of soup.
  That one was free.

  Then along came Sam.
  I knew it was serious when Nora shared her fries.
  I knew it was forever when Sam drove all night for her.
  At last, somebody is checking for her monsters.

  So please, raise your glasses.
  To Nora and Sam!
  """

// By Robert Frost, 1923.
const snowy_evening = """
  Whose woods these are I think I know.
  His house is in the village though;
  He will not see me stopping here
  To watch his woods fill up with snow.

  My little horse must think it queer
  To stop without a farmhouse near
  Between the woods and frozen lake
  The darkest evening of the year.

  He gives his harness bells a shake
  To ask if there is some mistake.
  The only other sound’s the sweep
  Of easy wind and downy flake.

  The woods are lovely, dark and deep,
  But I have promises to keep,
  And miles to go before I sleep,
  And miles to go before I sleep.
  """

// By Abraham Lincoln, 1863.
const gettysburg = """
  Four score and seven years ago our fathers brought forth on this continent, a new nation, conceived in Liberty, and dedicated to the proposition that all men are created equal.

  Now we are engaged in a great civil war, testing whether that nation, or any nation so conceived and so dedicated, can long endure. We are met on a great battle-field of that war. We have come to dedicate a portion of that field, as a final resting place for those who here gave their lives that that nation might live. It is altogether fitting and proper that we should do this.

  But, in a larger sense, we can not dedicate—we can not consecrate—we can not hallow—this ground. The brave men, living and dead, who struggled here, have consecrated it, far above our poor power to add or detract. The world will little note, nor long remember what we say here, but it can never forget what they did here. It is for us the living, rather, to be dedicated here to the unfinished work which they who fought here have thus far so nobly advanced. It is rather for us to be here dedicated to the great task remaining before us—that from these honored dead we take increased devotion to that cause for which they gave the last full measure of devotion—that we here highly resolve that these dead shall not have died in vain—that this nation, under God, shall have a new birth of freedom—and that government of the people, by the people, for the people, shall not perish from the earth.
  """
