{"earlier":[{"year":2026,"owner":"Ann","class":"adult_male","earned":0.000000,"tags":0,"had_turn":false}],"current":{"year":20277,"grouping":{"qualified":[{"holdings":[{"name":"A01","owner":"Ann","hectares":30.0000,"damaged_hectares":0.0000}]},{"holdings":[{"name":"A02","owner":"Ann","hectares":30.0000,"damaged_hectares":0.0000}]},{"holdings":[{"name":"A03","owner":"Ann","hectares":30.0000,"damaged_hectares":0.0000}]},{"holdings":[{"name":"S01","owner":"S01","hectares":25.0000,"damaged_hectares":0.0000}]},{"holdings":[{"name":"S02","owner":"S02","hectares":25.0000,"damaged_hectares":0.0000}]},{"holdings":[{"name":"S03","owner":"S03","hectares":25.0000,"damaged_hectares":0.0000}]}],"too_small":[]},"pools":[{"quota":{"class":"adult_male","tags":2,"coveted":false},"shares":[{"seat":{"group":"A01","owner":"Ann"},"weight":30000000,"earned":0.363637},{"seat":{"group":"A02","owner":"Ann"},"weight":30000000,"earned":0.363637},{"seat":{"group":"A03","owner":"Ann"},"weight":30000000,"earned":0.363636},{"seat":{"group":"S01","owner":"S01"},"weight":25000000,"earned":0.303030},{"seat":{"group":"S02","owner":"S02"},"weight":25000000,"earned":0.303030},{"seat":{"group":"S03","owner":"S03"},"weight":25000000,"earned":0.303030}],"tags":[{"holder":{"group":"A01","owner":"Ann"}},{"holder":{"group":"A02","owner":"Ann"}}]}],"is_reassigned":false,"terms":{"minimum_hectares":20.0000,"borders":[]}}}
