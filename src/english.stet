// Everyday words of warnings. These only help to tell a name from a word that has a capital for
// another reason. They never supply a pronunciation.

// Words that don't name a street or a town.
pub const never_names: Set<Text> = word_set("""
  a about above across act after again all along already also am an and any anyone approaching are
  around as at avoid away be because been before behind being below between beyond blocked both bring
  burning but by call can can't cannot check closed contact continue could dial do does don't due
  during each enter evacuate evacuated every everyone expect expected find flooded flooding follow
  for from get go had has have he her here his how i if immediately in including inside into is it
  it's its keep leave leaving listen monitor most move moving must near nearby never no not now of
  off on once only onto or our out outside please prepare ready remain residents return seek she
  should since so some stay stop take tell than that the their them then there these they this those
  threatened through to today tomorrow tonight too toward towards travelling turn under unless until
  up use via visit was we were what when where which while who with within without you you're your
  """)

// Words that are nearly always ordinary, but may be a name, as in "High St".
pub const common_words: Set<Text> = word_set("""
  advice alert ambulance area areas attention bridge bushfire centre close conditions creek cyclone
  danger dangerous door doors drive east emergency evacuation family fire flash flood floodwater
  friday grassfire ground heavy help high higher highway home homes house indoors information late
  life lives local main major message minor monday more neighbours north open people phone police
  power radio rain relief ring rising risk river road roads safe safety saturday service severe
  shelter smoke south state storm street sunday threat thursday travel tsunami tuesday update urgent
  warning watch water weather wednesday west will wind windows winds
  """)

fn word_set(text: Str) -> Set<Text> { Set.of(text.words().map(word => "{word}")) }
