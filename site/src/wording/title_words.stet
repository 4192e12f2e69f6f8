// The words that go with a title, such as "senior" or "preceptor", and aren't in the vocabulary.
// Four lists are made of them, since a word that's added to one would change answers in another.

const seniority = "senior lead"
const oversight = "supervisor coordinator"
const side_roles = "relief resource preceptor educator team leader"

// A rank is the same work at a higher grade, so "Promoted to ICU charge nurse" is no move. A side
// role isn't one, or "Became an ER preceptor" would take her out of her unit.
pub const ranks = "{seniority} {oversight} charge clinical ii iii iv"

// One of these makes a whole phrase a title, as in "Stroke Coordinator". "Clinical" can't, since
// "Clinical Partners" is an employer.
pub const roles = "{seniority} {oversight} {side_roles} charge mentor trainer specialist"

// These don't show that a heading names an employer. Each is passed over by itself, so the list can
// have words that are no title. One that's added can stop a job from beginning work again.
pub const not_an_employer = """
  {seniority} the and for from since title position job role employer unit department dates staff
  clinical float pool iii day days night nights shift adult medical surgical cardiac experienced
  dedicated compassionate skilled
  """

// These are left out where two jobs' employers are compared. It has more than the list above, since
// one job's two titles differ by just such words, and leaving one out only raises a question.
pub const not_in_a_name = "{not_an_employer} {oversight} {side_roles} i ii iv"
