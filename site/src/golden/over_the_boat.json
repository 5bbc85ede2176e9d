{"level_id":"edge_of_the_world","journals":{"edge_of_the_world":{"waits":0,"letters":[
  {"word":"bridge","plot":40,"waits":0},{"word":"bridge","plot":49,"waits":0},
  {"word":"boat","plot":30,"waits":7},{"word":"larch","plot":19,"waits":0}
]}}}
