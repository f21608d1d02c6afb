import ./words { dollars }

pub view Saving(amount: Int) {
  <b class.success={amount > 0} class.danger={amount < 0} class.muted={amount == 0}>
    {dollars(amount)}
  </b>
}
