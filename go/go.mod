module crewsim

go 1.22
