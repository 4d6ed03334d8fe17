ÂÔÉErulesIedition 4ÂÔÉEorderHnew sealÂÔÉFrosterIday shiftÂÔÉCtag@Á¶m…À*"­Bvk sCannDpump}©Y|ƒd…ğŒ×÷İØó,õaà`IisolationLbreaker openCannÁ¶m…À*"­Bvk sBcyEvalveÖ«Y|ƒd…ğŒ×÷İØó,õ``EglandHrepackedBcyÁ¶m…À*"­Bvk sBcyDidleÍ­Y|ƒd…ğŒ×÷İØó,õ``DlampGchangedBcyÁ¶m…À*"­Bvk sCbobCfanÉ¯Y|ƒd	…ğŒ×÷İØó,õaà`FrosterKnight shiftCbobÁ¶m…À*"­Bvk sCannDseal ;÷„d…ğŒ×÷İØó,õbàCbobbErulesEorderEorderItwo sealsCbobÁ¶m…À*"­Bvk sCannDseal ;÷„d…ğŒ×÷İØó,õaCbobaGdrawingClogMseal on orderCbobÁ¶m…À*"­Bvk sBdiDidle7;÷„d…ğŒ×÷İØó,õ`bEglandEorderEglandàBdi