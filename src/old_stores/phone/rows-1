ЃЇ™adБvkБШуDDoloБШуGAfridevБvkкO