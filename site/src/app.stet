// A builder of paper surveys whose parts go to different custodians.
import ./example { example }
import ./preview { Preview }
import ./rules/form { Form }

view Page() {
  <main><Preview form={Form(example)}/></main>
}
