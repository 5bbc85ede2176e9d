{"level_id":"open_country","journals":{"open_country":{"waits":2,"letters":[
  {"word":"lane","plot":41,"waits":0},{"word":"lane","plot":32,"waits":0},
  {"word":"lane","plot":23,"waits":0},{"word":"stable","plot":24,"waits":8},
  {"word":"larch","plot":22,"waits":3},{"word":"lane","plot":19,"waits":0},
  {"word":"lane","plot":10,"waits":0},{"word":"stream","plot":2,"waits":2},
  {"word":"lane","plot":37,"waits":0},{"word":"lane","plot":46,"waits":0},
  {"word":"bridge","plot":47,"waits":4},{"word":"lane","plot":21,"waits":0},
  {"word":"crowd","plot":3,"waits":5},{"word":"pine","plot":4,"waits":1},
  {"word":"hedge","plot":20,"waits":0},{"word":"wheel","plot":15,"waits":6},
  {"word":"plane","plot":33,"waits":0},{"word":"bridge","plot":34,"waits":0}
]}}}
